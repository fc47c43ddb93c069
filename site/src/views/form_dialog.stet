// A dialog that holds typing until it's saved. Escape, a click outside, a reload and closing the
// tab all ask first if that would be lost.
import browser
import widgets/dialog
import ../dialogs

pub view FormDialog(has_changes: Bool, children: view(), ...dialog) {
  // This doesn't use router.ask_before_leaving, since with the router in the page, an import's
  // question is declined as soon as it's asked.
  task guard_the_tab {
    run while has_changes

    window.on_beforeunload(event => event.prevent_default())
  }

  <dialog.Dialog on.close={dialogs.dismiss(has_changes)} ...>children()</dialog.Dialog>
}
