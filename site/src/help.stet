// Explains the page.
import icons { Icon }
import widgets/dialog { Dialog }
import widgets/shortcuts
import ./commands

pub view Help() {
  var is_open = false

  <button
    class="ghost icon"
    aria-label="How it works"
    data-tip="How it works"
    on.click={@is_open = true}
  >
    <Icon name={icons.circle_question_mark}/>
  </button>
  if @is_open {
    <Dialog aria-labelledby="help-title" class="help" on.close={@is_open = false}>
      <h2 id="help-title" tabindex="-1" autofocus>"How it works"</h2>
      <p>
        "In empty space, the voltage at each point is the average of the voltages round it. This grid does nothing else. A sweep replaces every blank cell with the average of its neighbors, and the numbers have settled when a sweep changes nothing."
      </p>
      <ul>
        <li>
          <strong>"A typed voltage"</strong>
          " never changes. Touching cells with the same voltage are one electrode, unless they're named."
        </li>
        <li>
          <strong>"Metal"</strong>
          " is wired to nothing, even beside an electrode. Each piece has one voltage, the average of all that touches it."
        </li>
        <li>
          <strong>"An insulator"</strong> " is left out of the averages, as the sheet's edge is."
        </li>
        <li>
          <strong>"A question mark"</strong>
          " is a cell that no typed voltage reaches, so it's undetermined."
        </li>
        <li>
          <strong>"A part"</strong>
          " is all the typed or metal cells that you give one name. It's one electrode for each of its voltages, and its field is its steepest step to a blank cell."
        </li>
      </ul>
      <p>
        "To make a plate or a spike, drag over some cells, type a voltage and press Enter. A row's number or a column's letter selects all of it."
      </p>
      <p>
        "Decimals rounds the numbers in the grid, and nothing else. A cell shows more than you chose only where it would otherwise be rounded past a typed voltage."
      </p>
      <shortcuts.Sheet commands={commands.commands}/>
      <footer><button class="primary" on.click={@is_open = false}>"Close"</button></footer>
    </Dialog>
  }
}
