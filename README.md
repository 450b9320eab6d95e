# Electric Field Number Grid

This web page turns a table of numbers into a picture of an electric field. The voltages that you type
stay fixed, and every blank cell becomes the average of its neighbors. It was made for a video on why
lightning favors sharp points, so that viewers can check the arithmetic themselves.

## Starting it

The page is written in Stet, and has no server. Stet's pages are experimental, and this one has been
tried only in Chromium.

    stet run --watch    # serves the page, and prints its address
    stet test           # runs the tests, and with --scripts the one that kills a browser
    stet prove          # proves the claims
    stet release        # writes the site to site/dist

It opens on a cloud over a rod and a hill. **Examples** has more sheets, and the question mark beside
**Copy link** lists the keys.

## An example: two plates and a spike

1. Choose **New**, and then **9 × 7 cells**.
2. Drag from A1 to I1, type `100` and press Enter. That's the upper plate.
3. Drag from A7 to I7, type `0` and press Enter. That's the lower plate.
4. Drag from E5 to E6, type `0` and press Enter. That's the spike.
5. Click the field that says **Name these cells**, type `Spike` and press Enter.

The numbers settle by themselves in a few seconds:

          A     B     C     D     E     F     G     H     I
    1   100   100   100   100   100   100   100   100   100
    2  81.4  81.1  80.5  79.7  79.3  79.7  80.5  81.1  81.4
    3  63.2  62.5  61.1  59.2  57.8  59.2  61.1  62.5  63.2
    4  45.7  44.6  42.1  38.1  33.5  38.1  42.1  44.6  45.7
    5  29.3  28.0  24.7  17.5     0  17.5  24.7  28.0  29.3
    6  14.2  13.4  11.3   7.2     0   7.2  11.3  13.4  14.2
    7     0     0     0     0     0     0     0     0     0

Now click E4, just above the spike. The side panel gives its sum, `(57.77 + 38.06 + 38.06 + 0) ÷ 4 = 33.47`,
and each electrode's share of it:

| Electrode | Share | Voltage | Gives |
|-|-|-|-|
| A1:I1 | 33.47% | × 100 V | 33.47 V |
| Spike | 51.49% | × 0 V | 0.00 V |
| A7:I7 | 15.04% | × 0 V | 0.00 V |

**Strongest field** is 33.47 V per cell, from E4 to E5. That's about twice the fall at the sheet's sides,
so a spark would start at the tip. To watch the averaging, press **Start over**, and then **Sweep once**
or **Settle**. You can also make cells **Metal**, an **Insulator** or **Blank**, or draw with the pencil.

## What is proved, and what is only tested

These are proved of every sheet, before and after every sweep (promises.stet):

- A typed cell's number is exactly what was typed.
- Every number is between the lowest and the highest typed voltage.
- All the cells in a piece of metal have exactly the same voltage.
- A region that touches no typed voltage is undetermined, and has no number. Every other cell has
  one, unless it's an insulator.
- A sweep gives each blank cell that has a number the average of its neighbors, each counted once.
  It gives each such piece of metal the average of what touches it, counted once for each side that
  touches. Both are to within a nanovolt, so once the numbers have settled, each is that average.

Many of the rules for settling, rounding, edits, names and the side panel are proved too. Those are the
ones under **Proved** in the sections below.

The proofs cover the working out, and not the page round it. They also say nothing of a step that stops
with an error, and indexes and sums that aren't proved safe are checked as the page runs. These are
only tested:

- The sweeps come to rest, and the direct solve that finishes them is right. That's tried on generated
  sheets of up to 41 × 41, with mazes and long rims, and on even slopes to the nearest nanovolt.
- Through the first four sweeps of small sheets, each figure is the exact average, rounded.
- A blank or metal cell's shares add up to 100% and to its value, and each is what its electrode alone
  would give. That's tried on the large generated sheets too.
- A click or a key leads to the right step, with the right cells, decimals and baseline, and the answer
  is drawn in its place. Generated runs check the grid and the names after each step.
- A typed voltage is read rightly, which is tried for every one that's allowed. Copying, and splitting
  the clipboard's text into entries, are only tested too.
- The picture and the layout are right. That's tried in one font, in windows down to 320 pixels wide,
  and on emulated touch screens.
- No sheet is lost. That's tried through generated runs of edits, links and reloads, in two tabs and
  beside an older build, and test/crash.mjs kills a real Chromium.

## The rules

### Cells

- Cells touch by their sides, and not by their corners. Insulators and the sheet's edge are left out
  of an average.
- Voltages run from −10,000 to 10,000, with two decimals. An entry with more is refused, not rounded.
- Metal is wired to nothing, even beside a typed cell, which is just one more neighbor to it. To
  connect it, type the voltage in it.
- Copied cells carry no names. Pasting something that has no text, such as a picture, changes nothing.
- Undo takes back an edit, a whole pencil stroke, or the opening of another sheet.

**Proved** (sheet.stet, clipping.stet, wiring.stet):

- Filling a range changes just that range.
- A paste changes only the cells that it's pasted into, and each gets what was pasted there. It's
  refused only if it runs off the sheet or has an entry that can't be read.
- A piece of metal is said to touch a typed voltage, which the side panel then warns of, just when one
  of its cells shares a side with a typed cell.

### Sweeps

- A sweep averages every cell at once, from the numbers that were showing, so a viewer can check it.
  Cells start at zero, or at the typed voltage nearest to zero if that's out of range.
- An edit starts the sweeps again, unless **Settle after edits** is off.
- Sweeps stop just short of the answer, so the page then solves the averages directly for the last
  digits. It does that after 30,000 sweeps too, as in a long winding passage, and then says so.

**Proved** (field.stet, settling.stet, running.stet, sweep_bar.stet):

- The numbers count as settled just when a sweep would change none of them by a nanovolt. Until then,
  the next sweep's largest change is worked out exactly.
- Once a sheet has settled, its numbers are the same whatever was showing before.
- If the direct solve moves a number by 50 µV or more, it's marked as "solved directly". Start over
  never gives that mark. That the mark reaches the line under the grid is only tested.
- If Sweep once leaves the sheet unsettled, it has made exactly one sweep. That it doesn't jump to the
  settled numbers too soon is only tested.
- An edit that changes no cell's contents leaves the numbers and the count of sweeps alone, and doesn't
  start or stop a run.
- The buttons Start over, Sweep once, Settle and Pause never change what was put in the open sheet's
  cells. This rests on Stet's experimental model of a page. It doesn't cover the names, Undo or the
  saved sheet, and the keys R, N and S are only tested.

### Decimals and rounding

- **Decimals** changes only how the grid writes its numbers. The choice lasts through edits and other
  sheets, until a reload, and isn't saved, linked or undone.
- At 0, 1 or 2, a blank or metal cell's number has larger type if it has three characters or fewer.
- The side panel's other voltages are rounded as its cells' are. So is the line under the grid, in its
  own units, but in µV a near half doesn't count as a half. A share counts as a half if it's within
  a hundred-millionth of a percent of one.

**Proved** of the grid, and of the side panel's selected cell, its neighbors and its next value
(figure_promises.stet, figures.stet):

- A typed voltage is never rounded, and reads the same at every choice. Any other number is rounded to
  the nearest last digit. Halves go away from zero, as does anything within ten nanovolts of one, and
  zero has no minus sign.
- No number is rounded past a typed voltage, so no figure is below the lowest or above the highest.
- At 0, 1 or 2, a blank or metal cell has that many decimals, or the fewest more that keep that rule.
  So between plates at 120.5 and 120.9, a cell at 120.7 doesn't read 121.
- On Auto, such a cell has about three digits, and never fewer decimals than a typed voltage has. The
  side panel always has one decimal more than Auto.
- Metal cells that touch have the same figure. In the grid, an undetermined cell reads "?", and an
  insulator is empty.

### Names

- A part is all the cells that have one name.
- A name is trimmed, has up to 20 characters of any kind, and differs by case. A letter with its
  accents, or an emoji, counts as one. A longer name is refused, as is a selection with nothing to name.
  An empty entry removes the selected cells' names.
- Names and the baseline are saved, linked and kept with the sheet, and each change is one step for
  Undo. Such a change leaves another tab's run alone too.
- A name is written once, on its part, wherever it hides least. If the part is too small for it, it
  runs over the cells nearby. One that lies above or below the numbers gets thinner when they're larger.
- A name that would hide the selected cell's number moves to the next best place on its part, which
  may be just its edge. If there's none, as on some sheets of one row or column, it fades.

**Proved** (names.stet):

- Only typed and metal cells have names, and the baseline is always a name that's on the sheet.
- Naming a range names just its typed and metal cells. Neither that nor choosing a baseline changes any
  cell's contents.
- Through an edit, a cell keeps its name just if it's still typed or metal, and the baseline stays
  just if its name does.

### Shares

- A share is of the value that the selected cell settles at. Metal has no share.

**Proved** (shares.stet, solver.stet):

- Each typed cell is in exactly one electrode, however cells are named. That's all the cells with its
  name and voltage, or if it has no name, the whole patch of touching unnamed cells with its voltage.
- Each electrode gets one share, which adds up what its cells contribute to the selected cell. Only
  typed cells contribute, and if the selected cell is typed, it alone does.

### Field at each part

- This table gives each part's steepest step, and its ratio to a baseline. Click a part to make it the
  baseline. The top row is the baseline until one is chosen, and again if that one is clicked a second
  time or its name leaves the sheet.
- Until the sheet settles, the table lists just the parts, and a baseline can still be chosen.

**Proved** (part_fields.stet):

- Each part has one row. Its figure is a real step, up or down, between one of its cells and the blank
  cell that the row names. No step from that part to a blank cell rounds to more, and of equal ones it's
  the first blank cell in reading order. It has a dash only if no blank neighbor has a number.
- The rows go from the largest figure, with equal ones in order of their first cells, and dashes last.
- A ratio is the two figures divided, to the nearest hundredth with halves up. It's a dash just when
  either figure is a dash or the baseline's is zero.

### Strongest field and the spark

- The spark is an illustration. It runs the steepest way through each of the steepest steps, and isn't
  drawn if more than four tie. The grid is a flat slice, so its rod is really the edge of a blade, and a
  round rod's tip would be favored more.

**Proved** (steepness.stet):

- The steps that it names, counts and draws sparks through are real, and have a blank cell at one end.
  No such step rounds to more, and every one that rounds the same is among them. They're in reading
  order of their higher cells. Two cells with just the same number make no step.
- So no part's figure is above it.
- It has no step to give just when none is over a 2,000th of the typed voltages' range.

### Contours and colors

- The grid is colored by voltage or by steepness. The boxes in the header hide its numbers, contours,
  names, arrows, spark and discs.
- Contours are at round voltages, and the key gives their spacing. None is drawn on typed or metal cells.
- Contours and the spark leave a gap round each number. Where it's level with a row's numbers, a contour
  that's flatter than 45° is left out, as its scraps would look like minus signs. So one that runs along
  a row is hidden there, until Numbers is turned off.
- So with Numbers on, plain level plates get contours that run between the rows, a whole number of rows
  apart, which needn't be at round voltages. That's for a sheet where any row with a typed or metal cell
  is more than half one plate, not counting insulators. If there are several gaps, the widest decides.

### Keys, fields and small screens

- The arrow keys move the selection wherever M would edit it, so a menu's button opens by Enter or
  Space. With Shift they stretch it. Home, End, Page Up, Page Down and Ctrl with an arrow move it only
  from the grid and its bars.
- Decimals is a field, so while it has the focus the arrows and the digits choose in it.
- A half-typed voltage or name is set when its field is left. The Name field is off while drawing.
- In a text field, the undo and redo keys reach only what's been typed there since it was entered, and
  never move the focus. A step ends when typing is followed by rubbing out, and includes a digit that
  began it on the grid. Once it's all undone, leaving the field sets nothing.
- While a menu or the help is open, no key or paste reaches the grid behind it.
- Choosing cells in any way removes a highlight from the page's text, so Ctrl+C copies whichever was
  picked last.
- In a window up to 900 pixels wide or 500 high, or a touch screen up to 620 high, the whole page
  scrolls, and there's a Zoom box. A finger on the grid selects or draws, so on a phone that's held
  sideways the grid keeps to the left, at least 400 pixels wide, and a swipe on the right scrolls. The
  side panel is there, if it fits.

### Saving and links

- The sheet is saved in the browser, where it outlasts a crash, and tabs share it. **Copy link** puts
  all of it in an address. A link's sheet replaces the saved one only once it's changed.
- A saved sheet that's replaced is kept under **Earlier** for good, unless it's blank or an unchanged
  example. If the browser has no room for that, the old sheet stays saved, and the new one isn't.
- An example keeps its lesson however it's named, but counts as changed. Saves and links from before
  there were names open without any, even those of an example.
- Older builds of the page don't find what this one saves. What they saved opens here with its numbers.
  It's copied once, at the first save here, so it takes twice the room. If there's no room for the copy,
  it all still opens, and the old open sheet is listed under Earlier.
- If an older build goes on saving, in a tab that was left open, its sheet is listed under Earlier.
  Its own Earlier comes first, so a sheet that it adds there moves the later numbers up by one.

## Known limits

These can change a sheet or a run in a way that you didn't mean:

- Clicking Settle just after typing a voltage, without pressing Enter, sets it but pauses the run.
- Typing a digit, rubbing it out and clicking elsewhere blanks the selection. Undo brings it back.
- Where the selected cells' names differ, the Name field is empty, so Enter in it removes them all.
- The first pencil stroke on a link's sheet can land in the wrong row. In a window about 1,200 pixels
  wide, Earlier may appear as it begins, and push the grid down.
- On a touch screen, a pinch with the pencil draws a line, and doesn't zoom. With Zoom on, a swipe to
  scroll also moves the selection.

These can lose work:

- A link's sheet isn't kept if it's replaced unchanged. Only its link brings it back, or Undo until a
  reload.
- An edit takes a moment to reach the disk, so a crash in that moment loses it. After a crash the page
  may open on an older sheet, until the latest comes back, which took a fifth of a second in our runs.
  An edit that's made before then gives way to it.
- The browser allows about 5 MB, and Earlier only grows. Clearing the site's data erases it all.
- The build from just before names saves where this one does, but can't read a sheet that has names. So
  an edit in a tab that was left open on it saves over that sheet. Reload such a tab first.

These affect what you see:

- A sum in the side panel can be a digit off for a viewer who checks it, since its terms are rounded.
- Each sweep drops less than a nanovolt from a cell. So a number is sure to be within ten nanovolts of
  its exact value for only ten sweeps from Start over, and a rim's total for fewer. After that an exact
  half may round toward zero, until the sheet settles.
- One large voltage can hide a weak field elsewhere on the sheet, which then has no "Strongest field".
- Where the spark runs along a row, its scraps between the numbers can look like minus signs.
- On a phone without Zoom, the selection's outline covers the ends of the selected number.
- Once a larger page size holds all of the shares' rows, the choice of size disappears.

## The code

It's all in site/src, but for the script in test/.

| Part | Files |
|-|-|
| The sheet | volts, shape, sheet, names, span, addresses, sheet_code, clipping, strokes, scenes |
| The numbers | groups, regions, wiring, field, settling, solver, shares, part_fields, steepness |
| Writing a number | figures, labels, quantities |
| What's promised of them | promises, figure_promises, surroundings |
| The picture's geometry | drawing, levels, contours, dashes, arrows, colors, lettering, tags |
| The open sheet | workspace, opening, running, history, links, saving |
| Working on it | selection, highlight, editing, naming, pen, clipboard, gestures, commands |
| The text fields | typing, drafts, entries |
| The page and its bars | app, header, help, layers, edit_bar, sweep_bar |
| The picture | board, headings, cell_layer, field_layers, number_layer, name_layer |
| The side panel | arithmetic, comparison, contributions (with the discs), lightning (with the spark), shading (with the cells' colors) |

A file's tests are in the .tests file beside it. Those in sessions, keeping, older_builds and phones go
through the whole page, and driving, pictures and landscapes have the helpers that tests share.

The page uses Stet's look, icons, menus, dialog, toasts, tooltips, shortcuts and undo, and
extra/data_table for the two tables and for the grid's keys and clipboard. It leaves out three parts that
might have fitted:

- data_table's `Grid` is a list of records in HTML, and contours need square cells in one drawing.
- extra/zoomable takes a drag to pan, which here selects or draws. A phone gets a Zoom box instead.
- extra/panes would let the side panel be resized, but nothing in it gains from more width, and it has
  to go under the grid on a phone.
