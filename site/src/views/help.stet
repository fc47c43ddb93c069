// Says how the page works out its figures.
import widgets/dialog
import widgets/shortcuts
import ../commands
import ../dialogs

pub view Help() {
  <dialog.Dialog class="editor stack" aria-label="How it works" on.close={dialogs.close()}>
    <h2>"How it works"</h2>
    <p>
      "Enter each scene's times from the profiler, and then add the fixes that might shrink them."
    </p>
    <p>
      <b>"A frame waits for its slower side. "</b>
      "Logic and drawing run side by side. With 30 ms of logic and 40 of drawing, a frame takes 40, and faster logic earns nothing."
    </p>
    <p>
      <b>"Savings overlap. "</b>
      "Each fix shrinks what the others have left. Two that each halve a 10 ms cost leave 2.5 ms."
    </p>
    <p>
      <b>"A measurement replaces its estimate. "</b>
      "Going from 10 ms to 8 counts as 20% off that cost, whatever the guess was. Going from 10 to 12 adds 2 ms. A scene uses its own measurement, or else that of Other scenes, or else the estimate. A fix that's timed in each of its scenes needs no figure for Other scenes."
    </p>
    <p>
      <b>"Added time is charged in full. "</b>
      "No fix shrinks it until a new baseline enters it, so a fix can lose one scene as it gains another."
    </p>
    <p>
      <b>"Only merged fixes count toward today's times. "</b>
      "The rest are ranked on top of those, so every merge changes what they're worth."
    </p>
    <shortcuts.Sheet commands={commands.shortcut_keys}/>
    <p class="lead">"The board is saved in this browser. To share it with the team, export it."</p>
    <button class="primary" on.click={dialogs.close()}>"Got it"</button>
  </dialog.Dialog>
}
