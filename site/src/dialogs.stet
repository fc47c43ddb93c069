// Which dialog is open. There's never more than one.
import widgets/dialog
import ./rules/fix { SceneId, Stage }
import ./rules/frame { FixId }
import ./state

// A fix or a scene that has no id is a new one. The stage is where the fix will go once it's saved.
pub type Dialog = fix(FixId?, Stage) | scene(SceneId?) | costs | help

pub var current: Dialog? = none

// A toast can be pressed through a dialog, so its Undo could change the board under the form.
pub fn open(take chosen: Dialog) {
  state.offer_undo.stop()
  @current = chosen
}

pub fn close() { @current = none }

// Closes a form, but asks first if that would lose what has been typed.
pub action dismiss(has_changes: Bool) {
  skip if running

  if has_changes
      and not await dialog.confirm(
        "Discard your changes?",
        accept: "Discard",
        decline: "Keep editing",
        is_destructive: true,
      ) {
    return
  }

  close()
}
