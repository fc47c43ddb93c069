// The fixes that someone is trying out on the scenes, without merging them. They aren't saved.
import ./rules/frame { FixId }
import ./state

var picked: List<FixId> = []

// A fix drops out of the trial when it's merged or deleted.
pub live tried = state.forecast.remaining.filter(id => @picked.has(id))

pub fn set(id: FixId, is_tried: Bool) {
  @picked.retain(other => other != id)
  if is_tried { @picked.push(id) }
}

pub fn is_exactly(fixes: [FixId]) -> Bool { Set.of(fixes) == Set.of(@tried) }

// Tries just these fixes, or stops if they're the ones being tried.
pub fn toggle_only(fixes: [FixId]) {
  if is_exactly(fixes) { clear() } else { @picked = fixes }
}

pub fn clear() { @picked = [] }
