// A row that's removed from a list leaves a gap, which keeps its place for as long as Undo could
// put it back. The gaps are saved with the list, since any tab can shift them.
import json { Json }

// `above` is the number of rows that come before it.
data Gap { id: Int, above: Size }

// They're in the list's order, which is all that tells two neighboring gaps apart.
pub type Gaps { all: List<Gap> = [] }

pub Gaps is Json

pub fn Gaps.new() -> Gaps { Gaps {} }

// Leaves a gap for the row that was at this position, and returns the gap's id.
pub fn Gaps.leave(edit self, position: Size) -> Int {
  id = (@all.map(gap => gap.id).max() else 0) + 1
  at = @all.find_where(gap => gap.above > position) else @all.size
  @all =
    @all.map(gap => if gap.above > position { Gap { ..gap, above: gap.above - 1 } } else { gap })
  @all.insert(at, Gap { id, above: position })
  id
}

// Gives a gap up to its row, and returns that row's position. The list may have been replaced by a
// shorter one, or by a save that lacks the gap, and the row then goes last.
pub fn Gaps.fill(edit self, id: Int, row_count: Size) -> Size {
  claim result <= row_count

  filled = @all.find_where(gap => gap.id == id) else return row_count
  position = min(@all.remove(filled).above, row_count)
  @all = List.filled_by(@all.size, at => Gap {
    ..@all[at],
    above: if at < filled { min(@all[at].above, position) } else { @all[at].above + 1 },
  })

  position
}

// This is for a row that won't come back.
pub fn Gaps.close(edit self, id: Int) { @all.retain(gap => gap.id != id) }

// Makes room for a new row at this position, ahead of any gaps that are there.
pub fn Gaps.make_room(edit self, position: Size) {
  @all =
    @all.map(gap => if gap.above >= position { Gap { ..gap, above: gap.above + 1 } } else { gap })
}
