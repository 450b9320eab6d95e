# Reviews

## 2027-01-09, of 0e03d0a

I drove the built page in headless Chromium, with real key, mouse, touch and clipboard events. Phones
were emulated. I didn't try a crash, an older build's tab or another browser.

- 70 random sheets against a separate solver: every cell at each choice of Decimals, and the shares
  of one cell in each. All agreed, and the brief's three rules held.
- Four sheets of 41 × 41, with a maze and strips of metal. The slowest settled in 15 seconds.
- The examples, odd names and pastes, copying blanks, links, Back, Undo through an opening, Earlier,
  two tabs editing at once, full storage, a site in a subfolder, and keys pressed in Decimals.

### Bugs, worst first

**1. After some text has been highlighted, Ctrl+C on a cell copies the wrong thing, and pasting it
sets a wrong voltage with no warning.**

- Input: in the first example, double-click Rod's 16.72 under "Field at each part". Click A1, which
  is 100 V, and press Ctrl+C. Click C3, and press Ctrl+V.
- Right answer: C3 is 100 V, as it is without the double-click. README.md says that cells can be
  copied and pasted, and A1 was the last thing selected.
- What it did: C3 became a typed 16.72 V. If the highlight is on the "16.72 V" beside "Cell G11", C3
  becomes 1 V. If it's on the lesson's title, the paste is refused as not a voltage.

**2. On a large phone that's held sideways, the grid shrinks to a thumbnail, or to nothing.**

- Input: open the page on a touch screen of 932 × 430, 915 × 412 or 915 × 350.
- Right answer: a grid that can be read, or a way to enlarge it. Its numbers are the point of the
  page, and README.md says that a phone gets a Zoom box. At 900 × 412 the grid is 880 pixels wide, and
  the page scrolls.
- What it did: the whole 27 × 19 grid was 155 × 110, 89 × 63 and 2 × 1 pixels. There's no Zoom box,
  and the page doesn't scroll. A desktop window of 911 × 430 gets 243 × 173.

**3. "Strongest field" can give a step that isn't the steepest, and disagree with the table above it.**
The error is at most one part in ten thousand, but it shows in the digits.

- Input: in "Two plates", type 10000 in H7:T7, make A19 an insulator, and let it settle.
- Right answer: 2031.8 V per cell, from H12 to H13. Those cells read 1931.8 and −100, and "Field at
  each part" gives the bottom plate 2031.8 at H12.
- What it did: "2031.6 V per cell", "most steeply from T7 to T8, and as steeply in 2 other places".
  Likewise the row 0, blank, 9999.5, insulator, 0, blank, 10000 gives 4999.75, where 5000.00 is right.

### For the owner to decide

- **Plain parallel plates can have no contours at all.** On a new 17 × 13 sheet, type 120 in row 1
  and 0 in row 13. None is drawn, though Contours is ticked and the key says "Contours are 10 V
  apart". So too on 27 × 19 with 90 and −90. README.md says that a contour along a row is hidden while
  Numbers is on, but here that's every one, and the brief asks for contours over the numbers.
- **The spark leaves the dashes that contours no longer do.** In "A Faraday cage" it runs along rows 9
  and 11, and its scraps before numbers such as 89.0, 65.3 and 16.6 look like minus signs. The ticket
  asked only about contours.
- **A link's sheet isn't kept if it's replaced unchanged.** Open a link, and choose an example. The
  sheet isn't under Earlier, and the address and Back have lost it. Only Undo brings it back, until a
  reload. README.md says that a replaced sheet is kept unless it's blank or an unchanged example.
- **Enter in an untouched Name field can remove names.** In the first example, press Ctrl+A, click
  Name and press Enter. All four names go, since the field is empty where names differ. Undo works.
- **One large voltage hides a weak field elsewhere.** The row 10000, insulator, 4, three blanks, 0
  falls by 1 V per cell, but has no "Strongest field".
- **With Zoom on, a swipe to scroll also moves the selection,** so the side panel changes cell.
- **The shares' page size can't always be changed back.** With 30 electrodes, choose 50 rows to a
  page, and that choice disappears.
