// The bar at the top of the page, which opens and shares sheets.
import icons { Icon }
import widgets/menus { Menu, MenuItem }
import ./addresses { read_corners }
import ./help { Help }
import ./layers { LayerBar }
import ./links
import ./names { unnamed }
import ./saving
import ./scenes { Scene }
import ./selection
import ./shape { Shape }
import ./sheet { Sheet }
import ./workspace

// The sides are odd, so that a spike can stand in the very middle.
const blank_shapes = [
  Shape { width: 9, height: 7 },
  Shape { width: 17, height: 13 },
  Shape { width: 27, height: 19 },
  Shape { width: 41, height: 29 },
]

pub view Header() {
  <header>
    <h1><Icon name={icons.zap}/>"Electric Field Number Grid"</h1>
    <HeaderMenu title="Examples">
      for scene in Scene.all {
        <MenuItem on.click={open_example(scene)}>{scene.title}</MenuItem>
      }
    </HeaderMenu>
    <HeaderMenu title="New">
      for shape in blank_shapes key shape.width {
        <MenuItem on.click={workspace.open(unnamed(Sheet(shape)))}>
          "{shape.width} × {shape.height} cells"
        </MenuItem>
      }
    </HeaderMenu>
    if not saving.earlier.is_empty() { <EarlierMenu/> }
    <button class="ghost" on.click={links.copy_link(workspace.named)}>"Copy link"</button>
    <Help/>
    <LayerBar/>
  </header>
}

view EarlierMenu() {
  <HeaderMenu title="Earlier">
    for at, named in reverse saving.earlier key at {
      <MenuItem on.click={workspace.open(named)}>
        "Sheet {at + 1}, {named.sheet.shape.width} × {named.sheet.shape.height} cells"
      </MenuItem>
    }
  </HeaderMenu>
}

view HeaderMenu(title: Str, children: view()) {
  <Menu class="ghost" on.keydown={give_arrows_to_grid(event)}>
    view label() { "{title}" <Icon name={icons.chevron_down}/> }
    children()
  </Menu>
}

// A menu's button has the focus once an item is picked, and it opens the menu again on Up or Down.
// That's taken back here, before it's drawn. Enter and Space still open it.
fn give_arrows_to_grid(event: KeyEvent) {
  if not selection.is_arrow(event) { return }
  menus.close_menu()
  selection.hear_moves(event)
}

fn open_example(scene: Scene) {
  workspace.open(scene.named())
  (cell, _) =
    read_corners(scene.focus, workspace.sheet.shape) else panic("a scene's focus is on its sheet")
  selection.select(cell, cell)
}
