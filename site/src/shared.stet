// The entries that are the same for every step, valid or not.
import ./field { Field }
import ./gaps { Gaps }
import ./grain_row { GrainRow }
import ./speed { Dial }
import ./timer { Timer }

pub data Shared {
  typed: Map<Field, Text>,
  dial: Dial = :fifties,
  timer: Timer = :seconds,
  pairs_only: Bool = false,
  grains: List<GrainRow> = [],
  grain_gaps: Gaps = Gaps(),
  // A rotor may really have the example's top speed, so the figure alone doesn't show whose it is.
  was_top_speed_typed: Bool = false,
}

pub fn Shared.text(self, field: Field) -> Text { @typed.get(field) else "" }

pub fn Shared.method_radii(self) -> (Text, Text) { (@text(:method_bottom), @text(:method_surface)) }

pub fn Shared.set_method_radii(edit self, radii: (Text, Text)) {
  @typed[:method_bottom] = radii.0
  @typed[:method_surface] = radii.1
}

// Each kind of grain has a color of its own, and this is how many there are.
pub const max_grains = 10

// Puts a row at a position, or last if the list is shorter than that. The row keeps its id if
// that's free. Returns the id that it gets, or none if the list is full.
pub fn Shared.insert_grain(edit self, position: Size, row: GrainRow) -> Int? {
  // Edits find their row by its id, so a shared one would give a grain another's density.
  claim if result is some(given) {
    every other in old @grains { other.id != given }
  }

  claim if result is some(given) {
    1 <= given <= max_grains and @grains.has(GrainRow { ..row, id: given })
  }

  free =
    List.filled_by(max_grains, at => Int(at) + 1).filter(id => @grains.all(other => other.id != id))
  id = if free.has(row.id) { row.id } else { try free.first() }
  @grains.insert(min(position, @grains.size), GrainRow { ..row, id })
  id
}

// Returns the row and the gap that it leaves. Another tab may have removed it already.
pub fn Shared.remove_grain(edit self, id: Int) -> (GrainRow, Int)? {
  position = try @grains.find_where(row => row.id == id)
  (@grains.remove(position), @grain_gaps.leave(position))
}

// Puts a removed row in its gap, and returns its id. If the list is full, the gap just closes.
pub fn Shared.put_back_grain(edit self, row: GrainRow, gap: Int) -> Int? {
  // The rows that are in the list stay in their order.
  claim @grains.filter(other => some(other.id) != result) == old @grains

  if @grains.size >= max_grains {
    @grain_gaps.close(gap)
    return none
  }

  @insert_grain(@grain_gaps.fill(gap, @grains.size), row)
}
