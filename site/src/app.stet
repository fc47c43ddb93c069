// A porting team's board, which ranks speed fixes by the scenes that they'd bring up to target.
import widgets/tooltips
import ./views/scene_panel { ScenePanel }

view Page() {
  <div class="app">
    <main></main>
    <ScenePanel/>
    <tooltips.Tooltips/>
  </div>
}
