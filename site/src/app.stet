import icons { Icon }
import widgets/menus { Menu, MenuItem }
import widgets/toasts { ToastList }
import widgets/tooltips { Tooltips }
import ./board { Board }
import ./commands
import ./edit_bar { EditBar }
import ./layers { LayerBar }
import ./scenes { Scene }
import ./selection
import ./sweep_bar { SweepBar }
import ./workspace

view Page() {
  <div class="app dark" on.keydown={commands.hear(event)}>
    <Header/>
    <main>
      <section class="sheet" aria-label="Sheet" on.keydown={selection.hear_arrows(event)}>
        <EditBar/>
        <div class="stage"><Board field={workspace.field}/></div>
        <SweepBar/>
      </section>
    </main>
    <ToastList/>
    <Tooltips/>
  </div>
}

view Header() {
  <header>
    <h1><Icon name={icons.zap}/>"Electric Field Number Grid"</h1>
    <Menu class="ghost">
      view label() { "Examples" <Icon name={icons.chevron_down}/> }
      for scene in Scene.all {
        <MenuItem on.click={workspace.open(scene.sheet())}>{scene.title}</MenuItem>
      }
    </Menu>
    <LayerBar/>
  </header>
}
