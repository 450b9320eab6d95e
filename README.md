# Electric Field Number Grid

A grid of numbers that turns into a picture of an electric field. The voltages that you type stay
fixed, and every blank cell becomes the average of its neighbors. It opens on a cloud over a rod and
a hill, to show why lightning favors the rod.

It's a web page with no server, written in Stet. Stet's pages are experimental, and this one has been
tried only in Chromium.

    stet run --watch    # serves the page, and prints its address
    stet test           # runs the tests, and with --scripts the one that kills a browser
    stet prove          # proves the claims
    stet release        # writes the site to site/dist

## Using it

- **Build.** Drag over some cells, type a voltage and press Enter. Or make them **Metal**, an
  **Insulator** or **Blank**. The pencil draws freehand, and cells can be copied and pasted. The
  arrow keys move the selection, and with Shift they stretch it.
- **Average.** **Start over** resets the numbers, **Sweep once** averages every cell one time, and
  **Settle** goes on until nothing changes. Turn off **Settle after edits** to step through an edit.
- **Name.** Select some typed or metal cells, type in the **Name** field and press Enter. An empty
  entry removes their names. All the cells with one name are a part.
- **Look.** Select a cell to see its sum, and each electrode's share of it. Contours, names, arrows,
  discs and a spark are drawn on the grid, which is colored by voltage or by steepness. **Decimals**
  rounds the grid's numbers, and fewer digits get larger type.
- **Compare.** **Field at each part** gives each part's steepest step, and its ratio to a baseline.
  Click a part there to make it the baseline.
- **Keep.** The sheet is saved in the browser, and **Copy link** puts all of it in an address. Undo
  takes back an edit, or the opening of an example. When you open another sheet, yours is kept under
  **Earlier**.

## What's saved

The open sheet and Earlier are kept where they outlast a crash. These limits remain:

- An edit takes a moment to reach the disk, so a crash in that moment loses it.
- After a crash the page may open on an older sheet, until the latest comes back, which took a fifth
  of a second in our runs. An edit that's made before then gives way to it.
- The browser allows about 5 MB, and Earlier only grows. Clearing the site's data erases it all.
- Older builds of the page don't find what this one saves. What they saved is left in place, and
  opens here with its numbers. It's copied once, at the first save here, so it takes twice the room.
  If there's no room for the copy, it all still opens, and the old open sheet is listed under Earlier.
- If an older build goes on saving, in a tab that was left open, its sheet is listed under Earlier.
  Its own Earlier comes first, so a sheet that it adds there moves the later numbers up by one.
- The build from just before names is the exception, since it saves where this one does. It can't read
  a sheet that has names, so an edit in a tab that was left open on it saves over that sheet. Reload
  such a tab first.

## Its rules

### Proved

**The numbers** (promises.stet), on every sheet, before and after every sweep:

- A typed cell's number is exactly what was typed.
- Every number is between the lowest and the highest typed voltage.
- All the cells in a piece of metal have exactly the same voltage.
- A region that touches no typed voltage is undetermined, and has no number. Every other cell has
  one, unless it's an insulator.
- A sweep gives each blank cell that has a number the average of its neighbors, each counted once.
  It gives each such piece of metal the average of what touches it, counted once for each side that
  touches. Both are to within a nanovolt, so once the numbers have settled, each is that average.
- A piece of metal is said to touch a typed voltage just when one of its cells shares a side with a
  typed cell (wiring.stet).

**Settling** (field.stet, settling.stet):

- The numbers count as settled just when a sweep would change none of them. Until then, the next
  sweep's largest change is worked out exactly.
- Once a sheet has settled, its numbers are the same whatever was showing before, since the page
  finishes by solving all the averages directly. That it does settle, and how near that solve is to
  the exact answer, are only tested.
- If that solve moves a number by 50 µV or more, it's marked as "solved directly". That the mark
  reaches the line under the grid is only tested. Start over never gives that mark.
- If Sweep once leaves the sheet unsettled, it has made exactly one sweep. That it doesn't jump to the
  settled numbers too soon is only tested.

**The figures that a viewer reads** (figure_promises.stet, figures.stet). These are the grid's, at every
choice of Decimals, and the side panel's for the selected cell, its neighbors and its next value:

- A typed voltage is never rounded, and reads the same at every choice. Any other number is rounded to
  the nearest last digit. Halves go away from zero, as does anything within ten nanovolts of one, and
  zero has no minus sign.
- No number is rounded past a typed voltage. So no figure is below the lowest or above the highest.
- At 0, 1 or 2, a blank or metal cell has that many decimals. If that would round it past a typed
  voltage, it has the fewest more that don't.
- On Auto, such a cell has about three digits, and never fewer decimals than a typed voltage has. The
  side panel has one decimal more than Auto.
- Metal cells that touch have the same figure. In the grid, an undetermined cell reads "?", and an
  insulator is empty.

**Changes to the sheet:**

- Filling a range changes just that range (sheet.stet).
- A paste changes only the cells that it's pasted into, and each gets what was pasted there. It's
  refused only if it runs off the sheet or has an entry that can't be read (clipping.stet). What
  Ctrl+C puts on the clipboard is only tested.
- The buttons Start over, Sweep once, Settle and Pause never change what was put in the open sheet's
  cells (workspace.stet, sweep_bar.stet, settling.stet). This rests on Stet's experimental model of a
  page. It doesn't cover the keys R, N and S, the names, Undo or the saved sheet.

**Names** (names.stet, settling.stet):

- Only typed and metal cells have names, and the baseline is always a name that's on the sheet.
- Naming a range names just its typed and metal cells. Which entries count as names is only tested.
- Through an edit, a cell keeps its name just if it's still typed or metal, and the baseline stays
  just if its name does.
- Naming, or choosing a baseline, changes no cell's contents. An edit that changes no cell's contents
  leaves the numbers and the count of sweeps alone, and doesn't start or stop a run.

**The table "Field at each part"** (part_fields.stet):

- Each part has one row. Its figure is a real step between one of its cells and the blank cell that
  the row names. No step from that part to a blank cell rounds to more, and of equal ones it's the
  first in reading order. It has a dash only if no blank neighbor has a number.
- The rows go from the largest figure, with equal ones in order of their first cells, and dashes last.
- A ratio is the two figures divided, to the nearest hundredth with halves up. It's a dash just when
  either figure is a dash or the baseline's is zero.

**"Strongest field"** (steepness.stet):

- The steps that it names, counts and draws sparks through are real, and have a blank cell at one end.
  No such step rounds to more, and every one that rounds the same is among them. They're in reading
  order of their higher cells. Two cells with just the same number make no step.
- So no part's figure is above it.
- It has no step to give just when none is over a 2,000th of the typed voltages' range.

**The shares** (shares.stet, solver.stet):

- Each typed cell is in exactly one electrode, however cells are named. That's all the cells with its
  name and voltage, or if it has no name, the whole patch of unnamed cells with its voltage.
- Each electrode gets one share, which adds up what its cells contribute to the selected cell. Only
  typed cells contribute, and if the selected cell is typed, it alone does. For a blank or metal
  cell, the sizes of the shares are only tested.

### Where the proofs stop

They cover the working out, and not the page round it. It's only tested that a click or a key leads to
the right step, with the right cells, decimals and baseline, and that the answer is drawn in its place.
Nothing is proved of the picture or saving. REVIEWS.md lists the bugs that were found, of which 5 and 7
are still open.

The proofs also say nothing of a step that stops with an error. Indexes and sums that aren't proved
safe are checked as the page runs.

### Only tested

- That the sweeps come to rest, and that the direct solve is right. These run on generated sheets of
  up to 41 × 41, with mazes and long rims. Even slopes are checked to the nearest nanovolt.
- That through the first four sweeps of small sheets, each figure is the exact average, rounded.
- That the shares add up to 100%, that each is what its electrode alone would give, and that together
  they give the cell's value, on such sheets too.
- That the views put each text in its cell, and that typing, pasting, naming, Undo and reloading act
  on the right cells. A generated run of those checks the grid against the brief's rules, and the names
  against a plain model, after each step.
- That a cell gets only the voltages that were entered for it, through random visits to the three text
  fields in Chromium, with their undo and redo keys.
- That Ctrl+C copies the cells after each way of choosing them, and leaves a later highlight to the
  browser.
- That the comparison shows its rows, waits for the sheet to settle, and is in sight in the first
  example at 1440 × 900. That both tables fit windows down to 320 pixels wide, with the longest names.
- That each name is drawn at its part and inside the picture, and as the examples open covers no other
  name and no blank cell's number. That it's off the selected cell's number, or else faded. That names
  are saved, linked and kept, and that the shares are in order.
- That the keys R, N and S do nothing to the sheet on the way to their commands. The prover won't try
  `run` in commands.stet, since its other keys save, which may run a storage handler. So a test in
  commands.tests presses each of them, and each button, at each stage of a run, Pause included.
- That the arrow keys work wherever M does, and that no key or paste gets past a menu or the help.
- That choosing decimals leaves the sheet, the run, Undo, the link and the side panel alone, in
  generated runs too, and that it works by keyboard and fits a phone.
- That the larger type fits its cell, in the one font that the tests' Chromium has, and that no flat
  piece of contour is level with the numbers.
- That two level plates from edge to edge have evenly spaced contours, as far apart as the key says, at
  generated voltages and gaps.
- That on emulated touch screens held sideways, from 667 × 375 to 1024 × 600, the grid is at least 400
  pixels wide, a finger selects and draws, and swipes go round the page.
- That no sheet is lost, through generated runs of edits, openings, links and reloads in two tabs,
  with or without a crash at the end, and beside an older build. test/crash.mjs kills a real Chromium.
- Reading a typed voltage, which is tried for every one that's allowed, and splitting the clipboard's
  text into entries.
- The side panel's other figures: a rim's total, and the shares' table and its total. Their voltages
  are rounded as the cells' are. The widest table that there can be is in sight in windows down to
  320 pixels wide.
- The contours, the arrows, the colors, the spark, the gaps round the numbers, the pencil, copying,
  saving and links.

## Names and parts

- A name is trimmed, has up to 20 characters of any kind, and differs by case. A letter with its
  accents, or an emoji, counts as one. A longer name is refused, as is a selection with nothing to name.
- A cell keeps its name while it's typed or metal. Copied cells carry no names.
- Names and the baseline are saved, linked and kept with the sheet, and each change is one step for
  Undo. None of that touches a cell, its number or the run, even in another tab.
- A half-typed name is set when the field is left, as a voltage is. The field is off while drawing.
- Named typed cells make one electrode for each name and voltage. Metal has no share.
- A part's figure is its steepest step, up or down, to a blank neighbor. Of steps that round alike, the
  first blank cell in reading order is named. The largest figure comes first, equal ones go by their
  parts' first cells, and a part with no step has dashes and comes last.
- A ratio divides the figures shown, to two decimals, with halves up. All are dashes if the baseline
  shows zero or a dash. The top row is the baseline until one is chosen, and again if that one is
  clicked a second time or its name leaves the sheet.
- Until the sheet settles, the comparison lists just the parts, and a baseline can still be chosen.
- A name is written once, on its part, wherever it hides least. If the part is too small for it, it
  runs over the cells nearby.
- An example keeps its lesson however it's named, but counts as changed, and is kept under Earlier.
  Old saves and links open without names, even those of an example.
- Contours and the spark leave a gap round each number, and no contour is drawn on typed or metal cells.

## Decimals, and keeping the numbers readable

- At 0, 1 or 2, blank and metal cells show that many decimals, with halves away from zero. Auto gives
  about three digits. Typed cells, "?" and the side panel are the same at every choice.
- **One exception: no number is rounded past a typed voltage.** Between plates at 120.5 and 120.9, a
  cell at 120.7 would read 121, which is above both. Such a cell alone takes the fewest more decimals
  that avoid that, and shows 120.7. It can only happen if a typed voltage has more decimals than were
  chosen.
- At 0, 1 or 2, a blank or metal cell's number has larger type if it has three characters or fewer.
  On Auto it doesn't. A name that lies above or below the numbers gets thinner to leave them room.
- **A number within ten nanovolts of a half counts as that half,** in the grid, the side panel and the
  line under the grid, unless that's in µV. So does a share within a hundred-millionth of a percent.
  This has a limit. Each sweep drops less than a nanovolt from a cell, so a number is sure to be that
  near its exact value for only ten sweeps from Start over, and a rim's total, which adds several up,
  for fewer. After that an exact half may still round toward zero, until the sheet settles. And a number
  that really is a few nanovolts short of a half is rounded as the half is.
- The choice lasts through edits and other sheets, until a reload. It isn't saved, linked or undone,
  and it never touches the sheet, its numbers or the run.
- Where it's level with a row's numbers, a contour that's flatter than 45° is left out, as its scraps
  would look like minus signs. So one that runs along a row is hidden there, until Numbers is turned off.
- So with Numbers on, plain level plates get contours that run between the rows, a whole number of
  rows apart. Those needn't be at round voltages, and the key gives their spacing. That's for a sheet where
  any row with a typed or metal cell is more than half one plate, not counting insulators. If there are
  several gaps, the widest decides. Other sheets' contours are at round voltages.
- A name that would hide the selected cell's number moves to the next best place on its part, which
  may be just its edge. If there's none, as on some sheets of one row or column, it fades.

## Where the brief was silent

- Cells touch by their sides, and not by their corners. Insulators and the sheet's edge are left out
  of an average.
- Metal is wired to nothing, even beside a typed cell, which is just one more neighbor to it. To
  connect it, type the voltage in it. The side panel says so of a piece that touches a typed cell.
- An electrode with no name is a patch of touching unnamed cells with the same typed voltage. A share
  is of the value that the selected cell settles at.
- A sweep averages every cell at once, from the numbers that were showing, so a viewer can check it.
  Cells start at zero, or at the typed voltage nearest to zero if that's out of range.
- The numbers have settled when a sweep changes none of them by a nanovolt. Sweeps stop just short of
  the answer, so the page then solves the averages directly for the last digits. It does that after
  30,000 sweeps too, as in a long winding passage. It says so then, or if a number moves by 50 µV.
- Voltages run from −10,000 to 10,000, with two decimals. An entry with more is refused, not rounded.
- On Auto, a cell shows about three digits, but never fewer decimals than any typed voltage has, so
  that no number is rounded past one. The side panel always shows one more than Auto does.
- The arrow keys move the selection wherever M would edit it, so a menu's button opens by Enter or
  Space. Home, End, Page Up, Page Down and Ctrl with an arrow move it only from the grid and its bars.
- Decimals is a field, so while it has the focus the arrows and the digits choose in it.
- In a text field, the undo and redo keys reach only what's been typed there since it was entered, and
  never move the focus. A step ends when typing is followed by rubbing out, and includes a digit that
  began it on the grid. Once it's all undone, leaving the field sets nothing.
- While a menu or the help is open, no key or paste reaches the grid behind it.
- Choosing cells in any way removes a highlight from the page's text, so Ctrl+C copies whichever was
  picked last.
- Pasting something that has no text, such as a picture, changes nothing.
- The spark is an illustration. It runs the steepest way through the steepest step that has a blank
  cell at one end, and isn't drawn if more than four steps tie. The grid is a flat slice, so its rod
  is really the edge of a blade, and a round rod's tip would be favored more.
- In a window up to 900 pixels wide or 500 high, or a touch screen up to 620 high, the whole page
  scrolls, and there's a Zoom box. A finger on the grid selects or draws, so on a phone that's held
  sideways the grid keeps to the left, and a swipe on the right scrolls. The side panel is there,
  if it fits.
- Tabs share the one saved sheet. A link's sheet replaces it only once that's changed.
- A sheet that's replaced is kept under Earlier for good, unless it's blank, an unchanged example or
  an unchanged link's sheet. Only its link brings that back, or Undo until a reload.
  If the browser has no room for that, the old sheet stays saved, and the new one isn't.

## The code

It's all in site/src, but for the script in test/.

| Part | Files |
|-|-|
| The sheet | volts, shape, sheet, names, span, addresses, sheet_code, clipping, strokes, scenes |
| The numbers | groups, regions, wiring, field, settling, solver, shares, part_fields, figures, labels |
| What's promised of them | promises, figure_promises, surroundings |
| The picture's geometry | drawing, levels, contours, dashes, arrows, steepness, colors, lettering, tags |
| The page's state | workspace, earlier, selection, highlight, typing, editing, naming, gestures, commands |
| The views | app, header, help, edit_bar, sweep_bar, layers, board, overlays, shading, lightning, arithmetic, contributions, comparison |

It uses Stet's look, icons, menus, dialog, toasts, tooltips, shortcuts and undo, and extra/data_table
for the two tables and for the grid's keys and clipboard. It leaves out three parts that might have fitted:

- data_table's `Grid` is a list of records in HTML, and contours need square cells in one drawing.
- extra/zoomable takes a drag to pan, which here selects or draws. A phone gets a Zoom box instead.
- extra/panes would let the side panel be resized, but nothing in it gains from more width, and it has
  to go under the grid on a phone.
