# Reviews

## 2027-01-09, of 0e03d0a

I drove the built page in headless Chromium, with real key, mouse, touch and clipboard events. Phones
were emulated. I didn't try a crash, an older build's tab or another browser.

- 70 random sheets against a separate solver: every cell at each choice of Decimals, and the shares
  of one cell in each. All agreed, and the brief's three rules held.
- Four sheets of 41 × 41, with a maze and strips of metal. The slowest settled in 15 seconds.
- The examples, odd names and pastes, copying blanks, links, Back, Undo through an opening, Earlier,
  two tabs editing at once, full storage, a site in a subfolder, and keys pressed in Decimals.

### Bugs, worst first

**1. After some text has been highlighted, Ctrl+C on a cell copies the wrong thing, and pasting it
sets a wrong voltage with no warning.**

- Input: in the first example, double-click Rod's 16.72 under "Field at each part". Click A1, which
  is 100 V, and press Ctrl+C. Click C3, and press Ctrl+V.
- Right answer: C3 is 100 V, as it is without the double-click. README.md says that cells can be
  copied and pasted, and A1 was the last thing selected.
- What it did: C3 became a typed 16.72 V. If the highlight is on the "16.72 V" beside "Cell G11", C3
  becomes 1 V. If it's on the lesson's title, the paste is refused as not a voltage.

**2. On a large phone that's held sideways, the grid shrinks to a thumbnail, or to nothing.**

- Input: open the page on a touch screen of 932 × 430, 915 × 412 or 915 × 350.
- Right answer: a grid that can be read, or a way to enlarge it. Its numbers are the point of the
  page, and README.md says that a phone gets a Zoom box. At 900 × 412 the grid is 880 pixels wide, and
  the page scrolls.
- What it did: the whole 27 × 19 grid was 155 × 110, 89 × 63 and 2 × 1 pixels. There's no Zoom box,
  and the page doesn't scroll. A desktop window of 911 × 430 gets 243 × 173.

**3. "Strongest field" can give a step that isn't the steepest, and disagree with the table above it.**
The error is at most one part in ten thousand, but it shows in the digits.

- Input: in "Two plates", type 10000 in H7:T7, make A19 an insulator, and let it settle.
- Right answer: 2031.8 V per cell, from H12 to H13. Those cells read 1931.8 and −100, and "Field at
  each part" gives the bottom plate 2031.8 at H12.
- What it did: "2031.6 V per cell", "most steeply from T7 to T8, and as steeply in 2 other places".
  Likewise the row 0, blank, 9999.5, insulator, 0, blank, 10000 gives 4999.75, where 5000.00 is right.

### For the owner to decide

- **Plain parallel plates can have no contours at all.** On a new 17 × 13 sheet, type 120 in row 1
  and 0 in row 13. None is drawn, though Contours is ticked and the key says "Contours are 10 V
  apart". So too on 27 × 19 with 90 and −90. README.md says that a contour along a row is hidden while
  Numbers is on, but here that's every one, and the brief asks for contours over the numbers.
- **The spark leaves the dashes that contours no longer do.** In "A Faraday cage" it runs along rows 9
  and 11, and its scraps before numbers such as 89.0, 65.3 and 16.6 look like minus signs. The ticket
  asked only about contours.
- **A link's sheet isn't kept if it's replaced unchanged.** Open a link, and choose an example. The
  sheet isn't under Earlier, and the address and Back have lost it. Only Undo brings it back, until a
  reload. README.md says that a replaced sheet is kept unless it's blank or an unchanged example.
- **Enter in an untouched Name field can remove names.** In the first example, press Ctrl+A, click
  Name and press Enter. All four names go, since the field is empty where names differ. Undo works.
- **One large voltage hides a weak field elsewhere.** The row 10000, insulator, 4, three blanks, 0
  falls by 1 V per cell, but has no "Strongest field".
- **With Zoom on, a swipe to scroll also moves the selection,** so the side panel changes cell.
- **The shares' page size can't always be changed back.** With 30 electrodes, choose 50 rows to a
  page, and that choice disappears.

## 2027-01-09, a second review, of 1d04321

I drove the release build in headless Chromium, and looked where the review above didn't. Phones were
emulated, and I didn't try another browser. The bugs are numbered on from that review's, which are
still open.

- Killing the browser after edits, and then opening the page plainly, by a link and in two tabs at
  once. A frozen tab, a page that Back restores, and blocked storage. Nothing was lost without warning.
- Tabs left open on two older builds, 56b2f94 and 544afa0. Both did as README.md says.
- Fast typing on a busy page, half-typed entries, the focus after a button is disabled, the pencil,
  and touch gestures. About 500 random clicks, drags and keys gave no error.
- 22 odd spellings of a voltage, damaged links, 80 sheets under Earlier, and shares that end in an
  exact half. I found nothing wrong there.

### Bugs, worst first

**4. Ctrl+Z in the Name field cuts a typed voltage down to its first digit, and that's saved with no
warning.**

- Input: in the first example, drag over A1:AA1, type 500 and press Enter. Click the Name field and
  press Ctrl+Z. Click any cell.
- Right answer: the cloud goes back to 100 V, as it does when Ctrl+Z is pressed on the grid, or else
  stays at 500 V. The brief says that typed voltages never change, and nobody entered 5.
- What it did: the focus jumped to the voltage field, which read "5", and the click set all 27 cells
  to 5 V. They're still 5 V after a reload. Until then, Undo brings the voltage back.
- It can reach cells that were never edited. Type 100 in D5 and press Enter. Then drag over A1:AA1,
  click Name or the range field, press Ctrl+Z and click a cell. The cloud is 1 V, and D5 is still 100.

**5. The first pencil stroke on a link's sheet can land in the wrong row.**

- Input: use a mouse, in a window of 1180 × 820 or 1200 × 800, with nothing yet under Earlier. Change
  the first example, so that a sheet is saved. Open the link `#sheet=27x19_100x27_x459_0x27`, choose
  Draw, and drag level from the middle of E3 to the middle of T3.
- Right answer: E3:T3 is 0 V, as it is at 1440 × 900, or with no saved sheet.
- What it did: as the stroke began, Earlier appeared and the grid dropped 18 pixels under the pointer.
  It drew E3, and then E2:T2.

**6. On a phone that's held sideways, the page stops scrolling once the grid fills the screen.** This
is on narrower phones than bug 2, where the grid is large enough.

- Input: open the page on a touch screen of 844 × 390, and flick up from the bars above the grid. That
  scrolled 180 pixels. Now swipe up or down.
- Right answer: a way on to rows 14 to 19, the sweep buttons and the side panel, or back to the top.
- What it did: every swipe on the grid selected cells, and a pinch did nothing. The Zoom box, which
  lets a finger scroll, was off the screen by then. Only a swipe in the 10-pixel margin on the right
  moved the page, and one in the left margin didn't. At 667 × 375 the grid fills the screen too.

**7. Clicking Settle just after typing a voltage pauses the run.**

- Input: in "Small enough to check", press Start over. Click B3, type 50, and click Settle without
  pressing Enter.
- Right answer: B3 is 50 V and the sheet settles. The button read "Settle" when it was pressed, and
  README.md says that it goes on until nothing changes.
- What it did: B3 was set, but the run stopped at sweep 5, with 4.42 V still to change in the next.

### For the owner to decide

- **A voltage that's typed and then rubbed out blanks the selection.** Press Ctrl+A, 5 and Backspace,
  and click a cell. The whole sheet is blank, though the field is as empty as it began. Undo works.
- **On a phone, the selection's outline covers the ends of the selected number.** In "Two plates" at
  390 × 844 without Zoom, N11's −33.3 loses most of its minus sign and part of its last digit.
- **A pinch with the pencil draws a line,** and doesn't zoom. At 390 × 844 it set seven cells to 0 V.
- **A sum in the side panel can be a digit off for a viewer who checks it,** since its terms are
  rounded. The first example's A13 reads "(23.65 + 18.15 + 14.55) ÷ 3 = 18.79", and those come to
  18.783. Q9 is the only other one of its 377 blank cells that's off by more than half a digit.
