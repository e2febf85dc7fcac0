// Finds room on the screen for peaks' names, one at a time. Rows count up from the bottom.
import ./grid { Cell }

// How a name is tied to its peak's mark.
pub type Tie =
  | from_below    // by a line straight up from the mark
  | from_side     // by a dash
  | by_key(Char)  // by a letter, which stands in place of the mark and before the name

// `start` is the first cell of the name, or of its key.
pub data Place { mark: Cell, start: Cell, tie: Tie }

// A key takes this many cells before its name, as in "a: ".
pub const key_width = 3
const letters = "abcdefghijklmnopqrstuvwxyzABCDEFGHIJKLMNOPQRSTUVWXYZ"

pub type Layout {
  // The first row above the ground, in each column.
  sky: List<Int>,
  rows: Size,
  // Whether each cell has a mark, a line, a name or the blank beside a name.
  is_taken: List<Bool>,
  // The marks that have become letters, in their order.
  keyed: List<Cell> = [],
}

pub fn Layout.new(take sky: List<Int>, rows: Size, marks: [Cell]) -> Layout {
  var layout = Layout { is_taken: List.filled(sky.size * rows, false), sky, rows }
  for mark in marks { layout.occupy(mark.column, mark.column + 1, mark.row) }
  layout
}

// Returns none if there's no room left for a name of this width.
pub fn Layout.place(edit self, mark: Cell, width: Size) -> Place? {
  @place_above(mark, width) else @place_beside(mark, width) else @place_by_key(mark, width)
}

fn Layout.place_above(edit self, mark: Cell, width: Size) -> Place? {
  for row in mark.row + 2..@rows {
    if not @is_free(mark.column, mark.column + 1, row - 1) { return none }
    for wanted in [mark.column - (width - 1) / 2, mark.column, mark.column + 1 - width] {
      column = max(min(wanted, @sky.size - width), 0)
      if not @reserve_in_sky(column, width, row) { continue }
      for below in mark.row + 1..row { @occupy(mark.column, mark.column + 1, below) }
      return Place { mark, start: Cell { column, row }, tie: :from_below }
    }
  }

  none
}

// The dash is where the blank beside the name would be. The name may cover ground.
fn Layout.place_beside(edit self, mark: Cell, width: Size) -> Place? {
  for column in [mark.column + 2, mark.column - 1 - width] {
    if @reserve(column, width, mark.row) {
      return Place { mark, start: Cell { column, row: mark.row }, tie: :from_side }
    }
  }

  none
}

// These names fill the sky from its top left. Peaks that share a mark share its letter.
fn Layout.place_by_key(edit self, mark: Cell, width: Size) -> Place? {
  letter = try letters.get(@keyed.find(mark) else @keyed.size)
  for row in reverse 0..@rows {
    for column in 0..@sky.size {
      if not @reserve_in_sky(column, key_width + width, row) { continue }
      @keyed.push_unique(mark)
      return Place { mark, start: Cell { column, row }, tie: :by_key(Char(letter)) }
    }
  }

  none
}

fn Layout.reserve_in_sky(edit self, column: Int, width: Size, row: Int) -> Bool {
  under = @sky.slice(column, column + width) else return false
  under.all(first => first <= row) and @reserve(column, width, row)
}

// Takes the cells for a name and a blank on each side of it, if they're all free.
fn Layout.reserve(edit self, column: Int, width: Size, row: Int) -> Bool {
  if column < 0 or column + width > @sky.size { return false }
  (first, end) = (max(column - 1, 0), min(column + width + 1, @sky.size))
  if not @is_free(first, end, row) { return false }
  @occupy(first, end, row)
  true
}

fn Layout.is_free(self, first: Int, end: Int, row: Int) -> Bool {
  not @is_taken[row * @sky.size + first..row * @sky.size + end].has(true)
}

fn Layout.occupy(edit self, first: Int, end: Int, row: Int) {
  @is_taken[row * @sky.size + first..row * @sky.size + end].fill(true)
}
