// A row that's removed from a list leaves a gap, which keeps its place for as long as Undo could
// put it back. The gaps are saved with the list, since any tab can shift them.
import json { Json }

// A row that has left its list, with the position that it had and the id of its gap.
pub data Removed<T> { row: T, position: Size, gap: Int }

// `above` is the number of rows that come before it.
data Gap { id: Int, above: Size }

// They're in the list's order, which is all that tells two neighboring gaps apart.
pub type Gaps { all: List<Gap> = [] }

pub Gaps is Json

pub fn Gaps.new() -> Gaps { Gaps {} }

// Leaves a gap for the row that was at this position, and returns the gap's id.
pub fn Gaps.leave(edit self, position: Size) -> Int {
  claim @has(result) and not (old self).has(result)
  claim every gap in old @all { @has(gap.id) }

  // The new gap stands just where its row did, among the rows and the other gaps.
  claim every rows: List<Int> {
    every removed: Map<Int, Int> {
      if (old self).are_in_order(rows, removed)
          and position < rows.size
          and removed.get(result) == rows[position] {
        @are_in_order(rows[..position] + rows[position + 1..], removed)
      }
    }
  }

  id = (@all.map(gap => gap.id).max() else 0) + 1
  at = @all.find_where(gap => gap.above > position) else @all.size
  @all =
    @all.map(gap => if gap.above > position { Gap { ..gap, above: gap.above - 1 } } else { gap })
  @all.insert(at, Gap { id, above: position })
  id
}

// Gives a gap up to its row, and returns that row's position. The list may have been replaced by a
// shorter one, or by a save that lacks the gap, and the row then goes last.
pub fn Gaps.reclaim(edit self, id: Int, row_count: Size) -> Size {
  claim result <= row_count
  claim every gap in old @all { gap.id == id or @has(gap.id) }

  // The row goes back in order, and the other gaps are still in order around it.
  claim every rows: List<Int> {
    every removed: Map<Int, Int> {
      if (old self).are_in_order(rows, removed)
          and rows.size == row_count
          and (old self).has(id)
          and removed.get(id) is some(row) {
        @are_in_order(rows[..result] + [row] + rows[result..], removed)
      }
    }
  }

  filled = @all.find_where(gap => gap.id == id) else return row_count
  position = min(@all.remove(filled).above, row_count)
  @all = List.filled_by(@all.size, at => Gap {
    ..@all[at],
    above: if at < filled { min(@all[at].above, position) } else { @all[at].above + 1 },
  })

  position
}

// This is for a row that won't come back.
pub fn Gaps.close(edit self, id: Int) { @all.retain(gap => gap.id != id) }

// Makes room for a new row at this position, ahead of any gaps that are there.
pub fn Gaps.make_room(edit self, position: Size) {
  @all =
    @all.map(gap => if gap.above >= position { Gap { ..gap, above: gap.above + 1 } } else { gap })
}

spec fn Gaps.has(self, id: Int) -> Bool {
  any gap in @all { gap.id == id }
}

// Give every row a rank, by the order that they were in before any was removed. `rows` has the
// ranks of those in the list, and `removed` has the rank of each gap's row, by the gap's id. This
// says that the rows and the gaps are all in that order.
spec fn Gaps.are_in_order(self, rows: [Int], removed: Map<Int, Int>) -> Bool {
  are_rows_in_order = every later in 0..rows.size {
    every earlier in 0..later { rows[earlier] < rows[later] }
  }

  are_gaps_in_order = every later in 0..@all.size {
    every earlier in 0..later { rank(@all[earlier], removed) < rank(@all[later], removed) }
  }

  are_rows_in_order and are_gaps_in_order and every gap in @all {
    gap.above <= rows.size and every at, row in rows {
      if at < gap.above { row < rank(gap, removed) } else { rank(gap, removed) < row }
    }
  }
}

spec fn rank(gap: Gap, removed: Map<Int, Int>) -> Int { removed.get(gap.id) else 0 }
