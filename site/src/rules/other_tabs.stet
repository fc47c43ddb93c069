// What a scene's form knows of other tabs' work, and whether it has missed any.
//
// A scene's times mean something only if it's known which fixes they include. Another tab can
// change that by a merge, which the form follows as it's drawn, or by a baseline, which the person
// has to be told of by a refused save.
import ./board { Board, Refusal }
import ./fix { Fix }

pub type Knowledge {
  // The fixes that the times were meant to include, which were the archive when the form opened.
  pub readonly archive: List<Fix>,
  // The fixes that have been archived since, and for which a save has been refused already.
  pub readonly told_of: List<Fix> = [],
}

pub fn Knowledge.new(board: Board) -> Knowledge { Knowledge { archive: board.archive } }

pub spec fn Knowledge.covers(self, archive: [Fix]) -> Bool {
  every fix in archive { @archive.has(fix) or @told_of.has(fix) }
}

pub fn Knowledge.newly_archived(self, board: Board) -> List<Fix> {
  board.archive[board.archive.common_prefix(@archive).size..]
}

pub fn Knowledge.has_missed_a_baseline(self, board: Board) -> Bool {
  claim result or @covers(board.archive)

  // Two fixes may be alike, so they're counted as well.
  archived = @newly_archived(board)
  archived.size > @told_of.size or archived.any(fix => not @told_of.has(fix))
}

// What stops a save onto the `saved` board. `shown` is the board that the form was drawn from,
// which is out of date if its tab hasn't heard of another's change. Times from today's build
// include every merged fix, so no baseline stops those.
pub fn Knowledge.missed(self, shown: Board, saved: Board, is_todays_build: Bool) -> Refusal? {
  if not is_todays_build and @has_missed_a_baseline(saved) { return :new_baseline }
  if saved.merged() != shown.merged() { return :merged_changed }
  none
}

pub fn Knowledge.tell_of_baseline(edit self, board: Board) { @told_of = @newly_archived(board) }

// Starts afresh, unless a fix has been archived since. So if another tab has undone a baseline, and
// then redoes it, that's news again.
pub fn Knowledge.forget_undone_baselines(edit self, board: Board) {
  if @archive.starts_with(board.archive) { self = Knowledge(board) }
}
