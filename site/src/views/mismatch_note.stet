// Warns that a fix was timed on one side of the target, and is counted on the other.
import ../rules/mismatch { Mismatch }
import ../state
import ./wording { ms }

// It names up to `most` scenes, and counts the rest.
pub view MismatchNote(found: [Mismatch], most: Size, children: view()) {
  if found.is_empty() { return }

  <div class="alert warning mismatch">
    <b>"The profiler and the board disagree"</b>
    <ul>
      for it in found[..min(most, found.size)] {
        name = state.board.scenes.get(it.scene)?.name else continue
        <li>"{name}: timed at {ms(it.timed)}, counted at {ms(it.counted)}"</li>
      }
      if found.size > most {
        <li>"And {(found.size - most).with_noun("more scene", "more scenes")}"</li>
      }
    </ul>
    children()
  </div>
}
