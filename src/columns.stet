// A version's lines and a board's entries are each one list, with the left column first. On a board
// of two columns, a divider stands between them.
import ./entry { Entry }
import ./menu { Line }

pub type Column = left | right

// Where a list's divider is, if it has one.
pub data Split { at: Size? }

pub fn of_lines(lines: [Line]) -> Split {
  Split { at: lines.find_where(line => line.kind == :divider) }
}

pub fn of_entries(entries: [Entry]) -> Split {
  Split { at: entries.find_where(entry => entry.kind == :divider) }
}

pub fn Split.column_at(self, position: Size) -> Column {
  if @at is some(at) and at < position { :right } else { :left }
}

// The positions that a column has in a list of this size, as a start and an end.
pub fn Split.span(self, column: Column, size: Size) -> (Size, Size) {
  at = @at else return (if column == :left { 0 } else { size }, size)
  if column == :left { (0, at) } else { (at + 1, size) }
}

// One column of the list, or of another that has an item for each of its items.
pub fn Split.column<T>(self, items: [T], column: Column) -> [T] {
  (start, end) = @span(column, items.size)
  items[start..end]
}

// The column of the entry or the line at this position.
pub spec fn column_of_entry(entries: [Entry], at: Int) -> Column {
  if entries.find_where(entry => entry.kind == :divider) is some(divider) and divider < at {
    :right
  } else {
    :left
  }
}

pub spec fn column_of_line(lines: [Line], at: Int) -> Column {
  if lines.find_where(line => line.kind == :divider) is some(divider) and divider < at {
    :right
  } else {
    :left
  }
}
