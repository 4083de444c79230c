// Gives each word on the board its column, its row and its place along that.
part proofs/marks

import ./board { Board, has_distinct_words }
import ./columns { Column }
import ./entry { Entry, Row, Word, WordId, height_of, total_width }
import ./menu

// A word as it's seen on the board. It takes up `width` from `x`, measured from its column's left.
pub data Mark {
  id: WordId,
  text: Text,
  kind: menu.Kind,
  column: Column,
  row: Size,
  x: Int,
  width: Size,
  is_crossed: Bool,
}

// Tells a row from the others, in both columns.
pub fn Mark.slot(self) -> (Column, Size) { (@column, @row) }

// Each word ends before the later ones start, or is in a row above them, or in the column before.
spec fn are_apart(marks: [Mark]) -> Bool {
  every j in 0..marks.size {
    every i in 0..j {
      if marks[i].column != marks[j].column {
        marks[i].column == :left
      } else {
        marks[i].row < marks[j].row
          or (marks[i].row == marks[j].row and marks[i].x + marks[i].width <= marks[j].x)
      }
    }
  }
}

// What's seen of each word in an entry, whatever its place.
spec fn looks_of(words: [Word], entry: Entry) -> [(WordId, Text, Size, Bool)] {
  words.map(
    word => (word.id, word.text, word.width, word.is_replaced or entry.sold_out_in is not none)
  )
}

spec fn looks(marks: [Mark]) -> [(WordId, Text, Size, Bool)] {
  marks.map(mark => (mark.id, mark.text, mark.width, mark.is_crossed))
}

pub spec fn is_mark_of(mark: Mark, entry: Entry) -> Bool {
  mark.kind == entry.kind and any word in entry.words() {
    (mark.id, mark.text, mark.width) == (word.id, word.text, word.width)
      and mark.is_crossed == (word.is_replaced or entry.sold_out_in is not none)
  }
}

// Each word on the board has just one mark.
pub spec fn are_marks_of(marks: [Mark], entries: [Entry]) -> Bool {
  marks.all_distinct(mark => mark.id)
    and marks.all(mark => entries.any(entry => is_mark_of(mark, entry)))
    and every entry in entries {
      entry.words().all(word => marks.any(mark => mark.id == word.id))
    }
}

// Whether the mark is in one of the rows that its own entry has in this column. Those come straight
// after the rows of the entry above.
spec fn is_in_own_rows(mark: Mark, column: [Entry]) -> Bool {
  any at, entry in column {
    is_mark_of(mark, entry) and height_of(column[..at]) <= mark.row < height_of(column[..at + 1])
  }
}

fn place_words(
  words: [Word],
  entry: Entry,
  column: Column,
  row_number: Size,
  start: Int,
) -> List<Mark> {
  claim looks(result) == looks_of(words, entry)
  claim are_apart(result)
  claim every mark in result {
    mark.slot() == (column, row_number)
      and mark.kind == entry.kind
      and start <= mark.x
      and mark.x + mark.width <= start + words.sum(word => word.width)
  }

  var marks = List<Mark>(), x = start
  for word in words {
    is_crossed = word.is_replaced or entry.is_sold_out()
    marks.push(Mark {
      id: word.id,
      text: word.text,
      kind: entry.kind,
      column,
      row: row_number,
      x,
      width: word.width,
      is_crossed,
    })

    x += word.width
  }

  marks
}

// A heading is centered. A dish starts at the left, and its price ends at the right.
fn place_row(row: Row, entry: Entry, column: Column, row_number: Size, width: Size) -> List<Mark> {
  require row.width() <= width
  claim looks(result) == looks_of(row.name + row.price, entry)
  claim are_apart(result)
  claim every mark in result {
    mark.slot() == (column, row_number)
      and mark.kind == entry.kind
      and 0 <= mark.x <= width - mark.width
  }

  indent = if entry.kind == :heading { (width - row.width()) / 2 } else { row.indent }
  place_words(row.name, entry, column, row_number, indent)
    + place_words(row.price, entry, column, row_number, width - total_width(row.price))
}

fn place_entry(entry: Entry, column: Column, top: Size, width: Size) -> List<Mark> {
  claim looks(result) == looks_of(entry.name + entry.price, entry)
  claim are_apart(result)
  claim every mark in result {
    mark.column == column
      and top <= mark.row < top + entry.height()
      and 0 <= mark.x <= width - mark.width
  }

  claim result.all(mark => is_mark_of(mark, entry))

  rows = entry.rows()
  var marks = List<Mark>()
  for at, row in rows {
    invariant looks(marks) == looks_of(rows[..at].flat_map(each => each.name + each.price), entry)
    invariant are_apart(marks)
    invariant every mark in marks {
      mark.column == column
        and mark.kind == entry.kind
        and top <= mark.row < top + at
        and 0 <= mark.x <= width - mark.width
    }

    marks.append(place_row(row, entry, column, top + at, width))
  }

  marks
}

fn place_column(entries: [Entry], column: Column, width: Size) -> List<Mark> {
  proved require has_distinct_words(entries)
  claim looks(result) == entries.flat_map(entry => looks_of(entry.name + entry.price, entry))
  claim are_apart(result) and are_marks_of(result, entries)
  claim every mark in result {
    mark.column == column and mark.row < height_of(entries) and 0 <= mark.x <= width - mark.width
  }

  claim every mark in result { is_in_own_rows(mark, entries) }

  var marks = List<Mark>(), top: Size = 0
  for at, entry in entries {
    invariant are_marks_of(marks, entries[..at]) and top == height_of(entries[..at])
    invariant every mark in marks {
      mark.column == column and mark.row < top and is_in_own_rows(mark, entries)
    }

    marks.append(place_entry(entry, column, top, width))
    top += entry.height()
  }

  marks
}

// All the words on the board, in reading order. Every row has to fit in `width`.
pub fn place(board: Board, width: Size) -> List<Mark> {
  require board.entries.all(
    entry => entry.kind != :divider or (entry.name.is_empty() and entry.price.is_empty())
  )
  proved require has_distinct_words(board.entries)
  claim looks(result) == board.entries.flat_map(entry => looks_of(entry.name + entry.price, entry))
  claim are_apart(result)
  claim every mark in result {
    mark.row < height_of(board.column(mark.column)) and 0 <= mark.x <= width - mark.width
  }

  claim are_marks_of(result, board.entries)

  // A dish's words are all in one column, in rows that are together and are its alone.
  claim every mark in result { is_in_own_rows(mark, board.column(mark.column)) }

  left = place_column(board.column(:left), :left, width)
  right = place_column(board.column(:right), :right, width)
  proof both_columns_are_marked(
    left,
    right,
    board.entries,
    board.column(:left),
    board.column(:right),
  )
  left + right
}
