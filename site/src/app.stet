// A porting team's board, which ranks speed fixes by the scenes that they'd bring up to target.
import widgets/dialog
import widgets/toasts
import widgets/tooltips
import ./dialogs
import ./views/costs_editor { CostsEditor }
import ./views/fix_editor { FixEditor }
import ./views/scene_editor { SceneEditor }
import ./views/scene_panel { ScenePanel }
import ./views/top_bar { TopBar }
import ./views/workspace { Workspace }

view Page() {
  <div class="app">
    <TopBar/>
    <Workspace/>
    <ScenePanel/>
    if dialogs.current is some(current) { <OpenDialog current={current}/> }
    <dialog.ConfirmDialog/>
    <toasts.ToastList/>
    <tooltips.Tooltips/>
  </div>
}

view OpenDialog(current: dialogs.Dialog) {
  match current {
    :fix(id, stage) => <FixEditor id={id} stage={stage}/>
    :scene(id) => <SceneEditor id={id}/>
    :costs => <CostsEditor/>
  }
}
