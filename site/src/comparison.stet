// Compares the field at each part.
import fields
import icons { Icon }
import extra/data_table
import ./addresses { cell_name }
import ./names { Name, parts_in }
import ./part_fields { PartField, fields_at_parts, ratio_of }
import ./running
import ./selection
import ./workspace

const dash = "—"

// Until the numbers have settled, their steps say nothing about the field.
live parts: List<PartField> = if running.is_settled {
  fields_at_parts(running.field, workspace.named.names)
} else {
  parts_in(workspace.named.names).map(name => PartField { name, peak: none })
}

live baseline: PartField? =
  @parts.first_where(part => workspace.named.baseline == part.name) else @parts.first()

// `bar` is the figure as a fraction of the largest, and `at` is the blank cell that it's at.
pub data Row { name: Text, figure: Text, bar: F64, at: Int?, ratio: Text }
pub Row is fields.Fields

live rows: List<Row> = @parts.map(part => Row {
  name: part.name.text,
  figure: part.peak?.figure.text() else dash,
  bar: F64(bar_length(part)) / F64(max(bar_length(@parts[0]), 1)),
  at: part.peak?.at,
  ratio: if ratio_of(part.peak, @baseline?.peak) is some(ratio) { "{ratio.text()}×" } else { dash },
})

fn bar_length(part: PartField) -> Int { part.peak?.figure.digits else 0 }

const columns = [
  data_table.column("name", "Part", sortable: false),
  data_table.column("figure", "V per cell", sortable: false, numeric: true),
  data_table.column("at", "At", sortable: false),
  data_table.column("ratio", "Ratio", sortable: false, numeric: true),
]

pub view Comparison() {
  live table = data_table.table(@rows, row => row.name, columns)

  if @rows.is_empty() { return }
  <section aria-label="Comparison">
    <h2>"Field at each part"</h2>
    <p class="note">
      if not running.is_settled {
        "It's waiting for the numbers to settle."
      } else if workspace.named.baseline is none {
        "Ratios are to the top row, or to a part that you mark."
      } else {
        "Ratios are to the part that's marked."
      }
    </p>
    <data_table.Table table={@table} label="Field at each part" cards={false} class="comparison">
      view cell(row, column) {
        match column {
          "name" => <BaselineButton name={row.name}/>
          _ if not running.is_settled => ""
          "figure" => <span class="figure" style.--bar={row.bar}>{row.figure}</span>
          "at" => <CellButton index={row.at}/>
          else => "{row.ratio}"
        }
      }
    </data_table.Table>
    // The footer stays when a larger page holds every row, so that the size can be changed back.
    if @table.page_count > 1 or @rows.size > data_table.Query {}.page_size {
      <data_table.Footer table={@table}/>
    }
  </section>
}

// Pressing it again takes the choice back.
view BaselineButton(name: Str) {
  is_chosen = workspace.named.baseline?.text == name

  <button
    class="plain part"
    aria-label="Use {name} as the baseline"
    aria-pressed={is_chosen}
    on.click={workspace.change(
      workspace.named.with_baseline(if is_chosen { none } else { Name.read(name) })
    )}
  >
    <Icon name={if is_chosen { icons.circle_dot } else { icons.circle }}/><span>{name}</span>
  </button>
}

view CellButton(index: Int?) {
  if index is some(at) {
    cell = workspace.sheet.shape.cell(at)
    <button class="link" on.click={selection.select_and_show(cell, cell)}>{cell_name(cell)}</button>
  } else {
    {dash}
  }
}
