// Adding, changing, moving, deleting and archiving a fix.
part of board

spec fn Board.accepts(self, fix: Fix) -> Bool {
  fix.can_be_in(fix.stage, @scenes_for(fix)) and every cost, _ in fix.cuts { @costs.has(cost) }
}

fn Board.check_fix(self, fix: Fix) {
  if not fix.can_be_in(fix.stage, @scenes_for(fix)) { fail Refusal.needs_measurement }
  if fix.cuts.any((cost, _) => not @costs.has(cost)) { fail Refusal.unknown_cost }
}

pub fn Board.add_fix(edit self, fix: Fix) -> ignorable FixId {
  claim succeeds == (old self).accepts(fix)
  claim if fails {
    identical(self, old self)
  } else {
    @fixes.get(result) is some(added) and @holds_fix(added, fix)
  }

  claim every id, other in old @fixes { @fixes.get(id) == other }
  claim identical(self, Board { ..old self, fixes: @fixes, next_id: @next_id })

  @check_fix(fix)
  @put_fix(fix)
}

// This asks less than `add_fix`, since a fix keeps its stage when its last scene is deleted.
fn Board.put_fix(edit self, fix: Fix) -> ignorable FixId {
  require fix.cuts.all((cost, _) => @costs.has(cost))
  require fix.can_be_in(fix.stage, @scenes_for(fix))
    or not fix.cuts.is_empty() and @scenes_for(fix).is_empty()

  id = FixId(@take_id())
  @fixes[id] = fix_within(fix, @scenes)
  id
}

// `seen` is the fix as it was when the edit began.
pub fn Board.replace_fix(edit self, id: FixId, seen: Fix, fix: Fix) {
  claim succeeds
    == (old @fixes.get(id) == fix_within(seen, old @scenes) and (old self).accepts(fix))

  // Nothing is overwritten that the person who's saving hasn't seen.
  claim if succeeds { old @fixes.get(id) is some(lost) and @holds_fix(lost, seen) }
  claim if fails {
    identical(self, old self)
  } else {
    @fixes.get(id) is some(saved) and @holds_fix(saved, fix)
  }

  claim every other, kept in old @fixes { other == id or @fixes.get(other) == kept }
  claim identical(self, Board { ..old self, fixes: @fixes })

  current = @fixes.get(id) else fail Refusal.gone
  if current != fix_within(seen, @scenes) { fail Refusal.changed }
  proof holds_alike(self, current, fix_within(seen, @scenes), seen)
  @check_fix(fix)
  @fixes[id] = fix_within(fix, @scenes)
}

// Whether all that differs between two lists of fixes is that this one is now at this stage.
pub spec fn only_moves(
  before: [MapEntry<FixId, Fix>],
  after: [MapEntry<FixId, Fix>],
  id: FixId,
  stage: Stage,
) -> Bool {
  after.size == before.size and every at in 0..before.size {
    moved = if before[at].key == id { Fix { ..before[at].value, stage } } else { before[at].value }
    after[at].key == before[at].key and identical(after[at].value, moved)
  }
}

pub fn Board.move_fix(edit self, id: FixId, stage: Stage) {
  claim succeeds
    == (old @fixes.get(id) is some(fix) and fix.can_be_in(stage, (old self).scenes_for(fix)))
  claim if fails { identical(self, old self) } else { @fixes.get(id)?.stage == stage }
  claim if succeeds {
    only_moves(old @fixes.entry_list(), @fixes.entry_list(), id, stage)
  }

  claim identical(self, Board { ..old self, fixes: @fixes })

  fix = @fixes.get(id) else fail Refusal.gone
  moved = Fix { ..copy fix, stage }
  @check_fix(moved)
  @fixes[id] = moved
}

pub fn Board.remove_fix(edit self, id: FixId) {
  claim not @fixes.has(id)
  claim identical(self, Board { ..old self, fixes: @fixes })
  claim every other, fix in old @fixes { other == id or @fixes.get(other) == fix }

  @fixes.retain((other, _) => other != id)
}

// This is only for `start_new_baseline`, which first enters today's times. Called by itself it
// changes them, since the archived fixes no longer count and the scenes go back to what was
// entered.
internal fn Board.archive_merged(edit self) {
  @archive += @fixes.values().filter(fix => fix.stage == :merged)
  @fixes.retain((_, fix) => fix.stage != :merged)
}
