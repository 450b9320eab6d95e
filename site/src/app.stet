import ./board { Board }
import ./scenes { Scene }
import ./solver { solved_field }
import ./wiring { Wiring }

var scene = Scene.lightning
live field = solved_field(Wiring(@scene.sheet()))

view Page() {
  <div class="app dark">
    <header>
      <h1>"Electric Field Number Grid"</h1>
      <select aria-label="Example" value={edit @scene}>
        for choice in Scene.all { <option value={choice.name}>{choice.title}</option> }
      </select>
    </header>
    <main>
      <div class="stage"><Board field={@field}/></div>
    </main>
  </div>
}
