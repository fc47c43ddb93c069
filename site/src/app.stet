// A porting team's board, which ranks speed fixes by the scenes that they'd bring up to target.
import extra/undo { History }
import widgets/dialog
import widgets/shortcuts
import widgets/toasts
import widgets/tooltips
import ./commands
import ./dialogs
import ./state
import ./views/costs_editor { CostsEditor }
import ./views/fix_editor { FixEditor }
import ./views/help { Help }
import ./views/scene_editor { SceneEditor }
import ./views/scene_panel { ScenePanel }
import ./views/top_bar { TopBar }
import ./views/workspace { Workspace }

// A toast offers Undo only for a step that has just been taken, or its button would undo another.
claim before state.offer_undo(_) { History.record called }

view Page() {
  var listener = shortcuts.Listener()

  <div
    class="app"
    on.keydown={
      if @listener.press(event, commands.shortcut_keys) is some(shortcut) { commands.run(shortcut) }
    }
  >
    <TopBar/>
    <Workspace/>
    <ScenePanel/>
    if dialogs.current is some(current) { <OpenDialog current={current}/> }
    <dialog.ConfirmDialog/>
    <toasts.ToastList/>
    <tooltips.Tooltips/>
  </div>
}

view OpenDialog(current: dialogs.Dialog) {
  match current {
    :fix(id, stage) => <FixEditor id={id} stage={stage}/>
    :scene(id) => <SceneEditor id={id}/>
    :costs => <CostsEditor/>
    :help => <Help/>
  }
}
