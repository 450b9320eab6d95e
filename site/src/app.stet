import site
import widgets/toasts { ToastList }
import widgets/tooltips { Tooltips }
import ./arithmetic { Arithmetic }
import ./board { Board }
import ./commands
import ./comparison { Comparison }
import ./contributions { Contributions }
import ./edit_bar { EditBar }
import ./header { Header }
import ./highlight { BrowserHighlight, Highlight }
import ./lightning { StrongestField }
import ./running
import ./scenes { Scene, lesson }
import ./selection
import ./shading { Key }
import ./sweep_bar { SweepBar }
import ./workspace

with Highlight = BrowserHighlight {}

const config = site.Config { base: "./" }

view Page() {
  <div class="app dark" on.keydown={commands.hear(event)} on.paste={commands.hear_paste(event)}>
    <Header/>
    <main>
      <section class="sheet" aria-label="Sheet" on.keydown={selection.hear_moves(event)}>
        <EditBar/>
        <div class="stage"><Board field={running.field}/></div>
        <SweepBar/>
      </section>
      <aside>
        <Lesson/>
        <Comparison/>
        <Arithmetic/>
        <Contributions/>
        <StrongestField/>
        <Key/>
      </aside>
    </main>
    <ToastList/>
    <Tooltips/>
  </div>
}

view Lesson() {
  live scene = Scene.all.first_where(scene => scene.sheet() == workspace.sheet)

  <section class="lesson" aria-label="About this sheet">
    if @scene is some(scene) {
      <h2>{scene.title}</h2>
      <p>{lesson(scene)}</p>
    } else {
      <h2>"Your own sheet"</h2>
      <p>
        "Drag over some cells, type a voltage and press Enter. Every blank cell then becomes the average of its neighbors."
      </p>
    }
  </section>
}
