// The rows that have been removed from a list, which can be put back in any order.

// `place` is where the row would be if nothing had been removed.
data Removal<T> { row: T, place: Int, is_undone: Bool = false }

pub type Trash<T> { removals: List<Removal<T>> }

pub fn Trash.new() -> Trash<T> { Trash { removals: [] } }

// Removals are numbered from 0, and keep their numbers once they're undone.
pub fn Trash.removal_count(self) -> Size { @removals.size }

pub fn Trash.add(edit self, take row: T, index: Int) {
  var place = index
  for gap in @gaps().sorted() {
    if gap <= place { place += 1 }
  }

  @removals.push(Removal { row, place })
}

// Returns the row, and the index that it should go back to.
pub fn Trash.take_back<T: Copy>(edit self, number: Int) -> (T, Int) {
  @removals[number].is_undone = true
  removal = @removals[number]
  (removal.row, removal.place - @gaps().count(gap => gap < removal.place))
}

fn Trash.gaps(self) -> List<Int> {
  @removals.filter_map(removal => if removal.is_undone { none } else { some(removal.place) })
}
