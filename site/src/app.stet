// A porting team's board, which ranks speed fixes by the scenes that they'd bring up to target.
import widgets/toasts
import widgets/tooltips
import ./views/columns { Columns }
import ./views/scene_panel { ScenePanel }
import ./views/top_bar { TopBar }

view Page() {
  <div class="app">
    <TopBar/>
    <main><Columns/></main>
    <ScenePanel/>
    <toasts.ToastList/>
    <tooltips.Tooltips/>
  </div>
}
