// Changes the list of grains, and keeps its gaps in step with it.
import ./gaps { Removed }
import ./grain_row { GrainRow }
import ./shared { Shared }

// Each kind of grain has a color of its own, and this is how many there are.
pub const max_grains = 10

// Puts a row last, after any gaps. Returns the id that it gets, or none if the list is full.
pub fn add(edit shared: Shared, row: GrainRow) -> Int? {
  insert(edit shared, shared.grains.size, row)
}

// The row keeps its id if that's free. Returns the id that it gets, or none if the list is full.
fn insert(edit shared: Shared, position: Size, row: GrainRow) -> Int? {
  proved require position <= shared.grains.size

  // Edits find their row by its id, so a shared one would give a grain another's density.
  claim if result is some(given) {
    every other in old shared.grains { other.id != given }
  }

  claim if result is some(given) {
    1 <= given <= max_grains and shared.grains.has(GrainRow { ..row, id: given })
  }

  ids = List.filled_by(max_grains, at => Int(at) + 1)
  free = ids.filter(id => shared.grains.all(other => other.id != id))
  id = if free.has(row.id) { row.id } else { try free.first() }
  shared.grains.insert(position, GrainRow { ..row, id })
  id
}

// Replaces the row that has this one's id.
pub fn change(edit shared: Shared, changed: GrainRow) {
  for edit row in shared.grains {
    if row.id == changed.id { row = copy changed }
  }
}

// Another tab may have removed the row already.
pub fn remove(edit shared: Shared, id: Int) -> Removed<GrainRow>? {
  position = try shared.grains.find_where(row => row.id == id)
  Removed { row: shared.grains.remove(position), position, gap: shared.grain_gaps.leave(position) }
}

// Puts a removed row in its gap, and returns its id. If the list is full, the row is given up.
pub fn put_back(edit shared: Shared, removed: Removed<GrainRow>) -> Int? {
  // The rows that are in the list stay in their order.
  claim shared.grains.filter(other => some(other.id) != result) == old shared.grains

  if shared.grains.size >= max_grains {
    give_up(edit shared, removed)
    return none
  }

  position = shared.grain_gaps.reclaim(removed.gap, shared.grains.size)
  insert(edit shared, position, removed.row)
}

// This is for a removed row that won't come back.
pub fn give_up(edit shared: Shared, removed: Removed<GrainRow>) {
  shared.grain_gaps.close(removed.gap)
}
