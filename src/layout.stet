// Sizes the board to suit the menu, and gives each word its place.
part proofs/layout

import ./board { Board, Space, has_distinct_words }
import ./columns { Column }
import ./lettering { row_height }
import ./menu { Version }
import ./entry { Entry, Row, Source, Word, WordId, height_of, total_width }
import ./spelling { name_keys }
import ./wrapping { Wrap }

type Side = Int where 1 <= it <= 100_000

// No screen is thinner than this, and one that was would have millions of empty rows.
fn is_screen(across: Side, down: Side) -> Bool { across <= 10 * down and down <= 10 * across }

// The screen's proportions, such as 16:9.
pub data Shape { across: Side, down: Side } where is_screen(across, down)

pub Shape is Shown {
  fn text(self) -> Text { "{@across}:{@down}" }
}

pub Shape is FromText {
  misfit = "must be like 16:9 or 1080:1920, and between 1:10 and 10:1"

  fn read(text: Str) -> Shape? {
    (first, some(second)) = text.cut(':') else return none
    across = try Side.of(try first.to_int())
    down = try Side.of(try second.to_int())
    if is_screen(across, down) { Shape { across, down } } else { none }
  }
}

// The whole picture, and the corner at which its first column starts.
pub data Layout { width: Int, height: Int, left: Int, top: Int, space: Space, is_divided: Bool }

// The room between two columns, which has the chalk line down its middle.
pub const column_gap = 500

pub fn Layout.left_of(self, column: Column) -> Int {
  if column == :left { @left } else { @left + @space.width + column_gap }
}

// Even a tiny menu gets a board of this size, so that its letters aren't huge.
const least_rows = 5
const least_width = 3000

// Every row gets at least this much more, for words that are crossed out.
const spare_width = 1000

// The margin on each side is one of this many parts of the picture's shorter side.
const margin_parts = 10

// The width in which each row has room to spare, and a dish's last has room for any other price
// that its name has. The entries are all written from one source, so equal prices have equal words.
fn width_needed(entries: [Entry]) -> Int {
  var widest = 0
  for _, namesakes in entries.group_by(entry => (entry.kind, name_keys(entry.line()))) {
    var prices = namesakes.map(entry => entry.price).sorted_by(price => -total_width(price))
    prices.dedup()
    for entry in namesakes {
      widest = max(widest, entry.width() + spare_width)
      other = prices.first_where(price => price != entry.price) else continue
      widest = max(widest, Entry { ..entry, price: other + entry.price }.width())
    }
  }

  widest
}

// The smallest picture of this shape that holds every version, with rows to spare for sold-out
// dishes.
pub fn fit(versions: [Version], shape: Shape, spare_rows: Size, wrap: Wrap? = none) -> Layout {
  claim result.space.wrap == wrap

  var rows = least_rows, all_written = List<Entry>()
  for version in versions {
    written = version.lines.map(line => Entry.fresh(line, Source { version: 0, line: 0 }, wrap))
    for column in Column.all {
      height = columns.of_entries(written).column(written, column).sum(entry => entry.height())
      rows = max(rows, height + spare_rows)
    }

    all_written.append(written)
  }

  widest = width_needed(all_written)
  is_divided = versions.any(version => version.lines.has(menu.divider))
  (count, gap) = if is_divided { (2, column_gap) } else { (1, 0) }

  // The margin sets the size of everything else, so find the least one that leaves enough inside.
  shorter = min(shape.across, shape.down)
  parts_across = margin_parts * shape.across
  parts_down = margin_parts * shape.down
  margin = max(
    (rows * row_height * shorter).ceil_div(parts_down - 2 * shorter),
    (max(count * widest + gap, least_width) * shorter).ceil_div(parts_across - 2 * shorter),
  )
  width = margin * parts_across / shorter
  height = margin * parts_down / shorter

  // On a wide screen, prices stay near enough to their dishes to be read with them.
  space = Space {
    rows: (height - 2 * margin) / row_height,
    width: min((width - 2 * margin - gap) / count, max(widest, least_width) * 9 / 8),
    wrap,
  }

  left = (width - count * space.width - gap) / 2
  Layout { width, height, left, top: (height - space.rows * row_height) / 2, space, is_divided }
}

// A word as it's seen on the board. It takes up `width` from `x`, measured from its column's left.
pub data Mark {
  id: WordId,
  text: Text,
  kind: menu.Kind,
  column: Column,
  row: Size,
  x: Int,
  width: Size,
  is_crossed: Bool,
}

// Tells a row from the others, in both columns.
pub fn Mark.slot(self) -> (Column, Size) { (@column, @row) }

// Each word ends before the later ones start, or is in a row above them, or in the column before.
spec fn are_apart(marks: [Mark]) -> Bool {
  every j in 0..marks.size {
    every i in 0..j {
      if marks[i].column != marks[j].column {
        marks[i].column == :left
      } else {
        marks[i].row < marks[j].row
          or (marks[i].row == marks[j].row and marks[i].x + marks[i].width <= marks[j].x)
      }
    }
  }
}

// What's seen of each word in an entry, whatever its place.
spec fn looks_of(words: [Word], entry: Entry) -> [(WordId, Text, Size, Bool)] {
  words.map(
    word => (word.id, word.text, word.width, word.is_replaced or entry.sold_out_in is not none)
  )
}

spec fn looks(marks: [Mark]) -> [(WordId, Text, Size, Bool)] {
  marks.map(mark => (mark.id, mark.text, mark.width, mark.is_crossed))
}

pub spec fn is_mark_of(mark: Mark, entry: Entry) -> Bool {
  mark.kind == entry.kind and any word in entry.words() {
    (mark.id, mark.text, mark.width) == (word.id, word.text, word.width)
      and mark.is_crossed == (word.is_replaced or entry.sold_out_in is not none)
  }
}

// Each word on the board has just one mark.
pub spec fn are_marks_of(marks: [Mark], entries: [Entry]) -> Bool {
  marks.all_distinct(mark => mark.id)
    and marks.all(mark => entries.any(entry => is_mark_of(mark, entry)))
    and every entry in entries {
      entry.words().all(word => marks.any(mark => mark.id == word.id))
    }
}

// Whether the mark is in one of the rows that its own entry has in this column. Those come straight
// after the rows of the entry above.
spec fn is_in_own_rows(mark: Mark, column: [Entry]) -> Bool {
  any at, entry in column {
    is_mark_of(mark, entry) and height_of(column[..at]) <= mark.row < height_of(column[..at + 1])
  }
}

fn place_words(
  words: [Word],
  entry: Entry,
  column: Column,
  row_number: Size,
  start: Int,
) -> List<Mark> {
  claim looks(result) == looks_of(words, entry)
  claim are_apart(result)
  claim every mark in result {
    mark.slot() == (column, row_number)
      and mark.kind == entry.kind
      and start <= mark.x
      and mark.x + mark.width <= start + words.sum(word => word.width)
  }

  var marks = List<Mark>(), x = start
  for word in words {
    is_crossed = word.is_replaced or entry.is_sold_out()
    marks.push(Mark {
      id: word.id,
      text: word.text,
      kind: entry.kind,
      column,
      row: row_number,
      x,
      width: word.width,
      is_crossed,
    })

    x += word.width
  }

  marks
}

// A heading is centered. A dish starts at the left, and its price ends at the right.
fn place_row(row: Row, entry: Entry, column: Column, row_number: Size, width: Size) -> List<Mark> {
  require row.width() <= width
  claim looks(result) == looks_of(row.name + row.price, entry)
  claim are_apart(result)
  claim every mark in result {
    mark.slot() == (column, row_number)
      and mark.kind == entry.kind
      and 0 <= mark.x <= width - mark.width
  }

  indent = if entry.kind == :heading { (width - row.width()) / 2 } else { row.indent }
  place_words(row.name, entry, column, row_number, indent)
    + place_words(row.price, entry, column, row_number, width - total_width(row.price))
}

fn place_entry(entry: Entry, column: Column, top: Size, width: Size) -> List<Mark> {
  claim looks(result) == looks_of(entry.name + entry.price, entry)
  claim are_apart(result)
  claim every mark in result {
    mark.column == column
      and top <= mark.row < top + entry.height()
      and 0 <= mark.x <= width - mark.width
  }

  claim result.all(mark => is_mark_of(mark, entry))
  claim result.map(mark => mark.id) == entry.words().map(word => word.id)

  rows = entry.rows()
  var marks = List<Mark>()
  for at, row in rows {
    invariant looks(marks) == looks_of(rows[..at].flat_map(each => each.name + each.price), entry)
    invariant are_apart(marks)
    invariant every mark in marks {
      mark.column == column
        and mark.kind == entry.kind
        and top <= mark.row < top + at
        and 0 <= mark.x <= width - mark.width
    }

    marks.append(place_row(row, entry, column, top + at, width))
  }

  marks
}

fn place_column(entries: [Entry], column: Column, width: Size) -> List<Mark> {
  proved require has_distinct_words(entries)
  claim looks(result) == entries.flat_map(entry => looks_of(entry.name + entry.price, entry))
  claim are_apart(result) and are_marks_of(result, entries)
  claim every mark in result {
    mark.column == column and mark.row < height_of(entries) and 0 <= mark.x <= width - mark.width
  }

  claim every mark in result { is_in_own_rows(mark, entries) }

  var marks = List<Mark>(), top: Size = 0
  for at, entry in entries {
    invariant are_marks_of(marks, entries[..at]) and top == height_of(entries[..at])
    invariant every mark in marks {
      mark.column == column and mark.row < top and is_in_own_rows(mark, entries)
    }

    marks.append(place_entry(entry, column, top, width))
    top += entry.height()
  }

  marks
}

// All the words on the board, in reading order. Every row has to fit in `width`.
pub fn place(board: Board, width: Size) -> List<Mark> {
  require board.entries.all(
    entry => entry.kind != :divider or (entry.name.is_empty() and entry.price.is_empty())
  )
  proved require has_distinct_words(board.entries)
  claim looks(result) == board.entries.flat_map(entry => looks_of(entry.name + entry.price, entry))
  claim are_apart(result)
  claim every mark in result {
    mark.row < height_of(board.column(mark.column)) and 0 <= mark.x <= width - mark.width
  }

  claim are_marks_of(result, board.entries)

  // A dish's words are all in one column, in rows that are together and are its alone.
  claim every mark in result { is_in_own_rows(mark, board.column(mark.column)) }

  left = place_column(board.column(:left), :left, width)
  right = place_column(board.column(:right), :right, width)
  proof both_columns_are_marked(
    left,
    right,
    board.entries,
    board.column(:left),
    board.column(:right),
  )
  left + right
}
