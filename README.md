# Electric Field Number Grid

A grid of numbers that turns into a picture of an electric field. The voltages that you type stay
fixed, and every blank cell becomes the average of its neighbors. It opens on a cloud over a rod and
a hill, to show why lightning favors the rod.

It's a web page with no server, written in Stet. Stet's pages are experimental, and this one has been
tried only in Chromium.

    stet run --watch    # serves the page, and prints its address
    stet test           # runs the tests
    stet prove          # proves the claims
    stet release        # writes the site to site/dist

## Using it

- **Build.** Drag over some cells, type a voltage and press Enter. Or make them **Metal**, an
  **Insulator** or **Blank**. The pencil draws freehand, and cells can be copied and pasted.
- **Average.** **Start over** resets the numbers, **Sweep once** averages every cell one time, and
  **Settle** goes on until nothing changes. Turn off **Settle after edits** to step through an edit.
- **Look.** Select a cell to see its sum, and each electrode's share of it. Contours, arrows and a
  spark are drawn on the grid, which is colored by voltage or by steepness.
- **Keep.** The sheet is saved in the browser, and **Copy link** puts all of it in an address. Undo
  takes back an edit, or the opening of an example.

## Its rules

These are proved for every sheet, before and after every sweep (site/src/promises.stet).

- A typed cell's number is exactly what was typed.
- Every number is between the lowest and the highest typed voltage.
- Metal cells that share a side have exactly the same voltage, so a whole piece does.
- A region that touches no typed voltage is undetermined, and has no number. Every other cell has
  one, unless it's an insulator.
- A sweep gives each blank cell that has a number its neighbors' average, to within a nanovolt. So once
  the numbers have settled, each is that average.

The proofs are about the numbers that the page is given to draw. These are only tested:

- That a piece of metal settles at the *right* voltage, the average of what touches it.
- That the sweeps come to rest, and agree with solving all the averages at once.
- The electrodes' shares, the contours, the arrows, the steepest step and the spark.
- Reading what's typed, rounding for show, the drawing, the controls, Undo, saving and links.

## Where the brief was silent

- Cells touch by their sides, and not by their corners. Insulators and the sheet's edge are left out
  of an average.
- Metal is wired to nothing, even beside a typed cell, which is just one more neighbor to it. To
  connect it, type the voltage in it.
- An electrode is a patch of touching cells with the same typed voltage. Its share is of the value
  that the selected cell settles at.
- A sweep averages every cell at once, from the numbers that were showing, so a viewer can check it.
  Cells start at zero, or at the typed voltage nearest to zero if that's out of range.
- The numbers have settled when a sweep changes none of them by a nanovolt. After 30,000 sweeps, as in
  a long winding passage, the page solves the averages directly, sweeps on from there, and says so.
- Voltages run from −10,000 to 10,000, with two decimals. An entry with more is refused, not rounded.
- A cell shows about three digits, but never fewer decimals than the lowest or the highest typed
  voltage has, so that no number is rounded past them. The side panel shows one more.
- The spark is an illustration. It runs the steepest way through the steepest step that has a blank
  cell at one end, and isn't drawn if more than four steps tie. The grid is a flat slice, so its rod
  is really the edge of a blade, and a round rod's tip would be favored more.
- Tabs share the one saved sheet. A link's sheet replaces it only once that's changed.

## The code

It's all in site/src.

| Part | Files |
|-|-|
| The sheet | volts, shape, sheet, span, addresses, sheet_code, clipping, strokes, scenes |
| The numbers | groups, regions, wiring, field, promises, settling, solver, shares |
| The picture's geometry | drawing, contours, arrows, steepness, colors |
| The page's state | workspace, selection, editing, gestures, commands |
| The views | app, header, help, edit_bar, sweep_bar, layers, board, overlays, shading, lightning, arithmetic, contributions |

It uses Stet's look, icons, menus, dialog, toasts, tooltips, shortcuts and undo, and extra/data_table
for the shares and for the grid's keys and clipboard. It leaves out three parts that might have fitted:

- data_table's `Grid` is a list of records in HTML, and contours need square cells in one drawing.
- extra/zoomable takes a drag to pan, which here selects or draws. A phone gets a Zoom box instead.
- extra/panes would let the side panel be resized, but nothing in it gains from more width, and it has
  to go under the grid on a phone.
