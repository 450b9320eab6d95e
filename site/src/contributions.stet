// Shows how much each electrode contributes to the selected cell.
import fields
import extra/data_table
import ./drawing { middle_of }
import ./layers { is_shown }
import ./quantities { panel_volts, percentage }
import ./running
import ./selection
import ./shares { Share, electrodes_of, shares_of }
import ./solver { Solver }
import ./volts { to_nanovolts }
import ./workspace

live solver = Solver(running.wiring)
live electrodes = electrodes_of(workspace.named)

live weights: List<F64>? = if running.wiring.has_voltage(selection.index) {
  @solver.weights(running.wiring, selection.index)
} else {
  none
}

// Rows may share a name, so each is known by its first cell.
pub data Row { first_cell: Int, name: Text, voltage: Text, share: F64, gives: F64 }
pub Row is fields.Fields

live rows: List<Row> = if @weights is some(weights) {
  shares_of(@electrodes, weights).map(share => row_for(share))
} else {
  []
}

fn row_for(share: Share) -> Row {
  Row {
    first_cell: share.electrode.cells[0],
    name: share.electrode.name(workspace.sheet.shape),
    voltage: share.electrode.voltage.label(),
    share: share.fraction,
    gives: share.volts(),
  }
}

const columns = [
  data_table.column("name", "Electrode", sortable: false),
  data_table.column("share", "Share", sortable: false),
  data_table.column("voltage", "Voltage", sortable: false, numeric: true),
  data_table.column("gives", "Gives", sortable: false),
]

pub view Contributions() {
  live table = data_table.table(@rows, row => "{row.first_cell}", columns)

  if @rows.is_empty() { return }
  <section aria-label="Contributions">
    <h2>
      if running.is_settled { "Where it comes from" } else { "Where it will settle" }
      <span class="total">
        {panel_volts(running.field, to_nanovolts(@rows.sum(row => row.gives)))}
      </span>
    </h2>
    <data_table.Table table={@table} label="Each electrode's share" cards={false} class="shares">
      view cell(row, column) {
        match column {
          "name" => <ElectrodeName name={row.name}/>
          "share" => <span class="share" style.--share={row.share}>{percentage(row.share)}</span>
          "voltage" => "× {row.voltage} V"
          else => "{panel_volts(running.field, to_nanovolts(row.gives))}"
        }
      }
    </data_table.Table>
    if @table.page_count > 1 { <data_table.Footer table={@table}/> }
    if is_shown(:discs) {
      <p class="note">"The pink discs on the grid show which typed cells count the most."</p>
    }
  </section>
}

// A range that has to wrap does so after its colon.
view ElectrodeName(name: Str) {
  (from, rest) = name.cut(':')

  "{from}"
  if rest is some(to) { ":" <wbr/> "{to}" }
}

// A disc on each typed cell, whose area is in proportion to that cell's share.
pub view WeightDiscs() {
  shares = @weights else return
  largest = shares.max() else return

  <g class="weights">
    for index, share in shares key index {
      if share < largest / 25.0 { continue }
      middle = middle_of(workspace.sheet.shape.cell(index))
      <circle cx={middle.x} cy={middle.y} r={(0.46 * (share / largest).sqrt()).round_to(3)}/>
    }
  </g>
}
