// Starts the board afresh, for a version that says `clean`.
part of board

// The rows are these lines and nothing else, with no word crossed out.
pub spec fn show_only(rows: [Row], lines: [Line]) -> Bool {
  rows.size == lines.size and every to, row in rows {
    says(row, lines[to]) and row.words().all(word => not word.is_replaced)
  }
}

spec fn has_words_of(row: Row, had: Row) -> Bool {
  row.name == current_words(had.name) and row.price == current_words(had.price)
}

// Whether the row is of the line's kind, and has its name.
spec fn is_named(row: Row, line: Line) -> Bool {
  row.kind == line.kind and row.line().name == line.name
}

fn renewed_rows(
  rows: [Row],
  lines: [Line],
  origins: Origins,
  version: Int,
  wrap: Wrap?,
) -> List<Row> {
  proved require are_origins(origins, rows, lines)
  proved require has_distinct_words(rows) and is_written_before(rows, version)
  claim show_only(result, lines) and are_wrapped(result, wrap)
  claim every to, row in result {
    if origins[to] is some(from) and is_named(rows[from], lines[to]) {
      row.name == current_words(rows[from].name)
        and (rows[from].line() != lines[to] or row.price == current_words(rows[from].price))
    }
  }

  claim every to, row in result {
    are_distinct(row.words()) and every word in row.words() {
      is_new(word, Source { version, line: to })
        or (origins[to] is some(from)
          and is_named(rows[from], lines[to])
          and rows[from].words().has(word))
    }
  }

  var written = List<Row>()
  for to, line in lines {
    source = Source { version, line: to }
    written.push(match origins[to] {
      some(from) => rows[from].renewed(line, source, wrap)
      none => Row.fresh(line, source, wrap)
    })
  }

  written
}

fn Board.height(self, column: Column) -> Int { @column(column).sum(row => row.height()) }

// The board with `lines` on it and nothing else. It isn't simply written on an empty one, since an
// unchanged line must never be erased and rewritten, and nor must a repriced dish's name.
pub fn Board.cleaned_to(self, lines: [Line], version: Int, space: Space) -> Board {
  proved require has_distinct_words(@rows) and is_written_before(@rows, version)
  claim show_only(result.rows, lines) and result.reading() == lines
  claim has_distinct_words(result.rows) and is_new_or_kept(result.rows, @rows, version)
  claim are_wrapped(result.rows, space.wrap)
  claim every column: Column { height_of(result.column(column)) <= space.rows }

  // An unchanged line keeps the very words that it had, apart from any that were crossed out.
  spec before = rows_on_sale(@rows)
  spec matched = matching.match_lines(before, lines)
  claim every to, line in lines {
    every from in 0..before.size {
      if is_same_dish(before, lines, matched, from, to) {
        result.rows.any(row => says(row, line) and before.any(had => has_words_of(row, had)))
      }
    }
  }

  // A dish whose prices alone change keeps the very words of its name.
  claim every from, dish in before {
    every to in 0..lines.size {
      if is_repriced(before, lines, from, to) { result.rows[to].name == current_words(dish.name) }
    }
  }

  // Nothing is left of the old board but uncrossed dishes and headings that keep their names.
  claim every row in result.rows {
    every word in row.words() {
      word.id.source.version == version
        or before.any(had => is_named(had, row.line()) and had.words().has(word))
    }
  }

  on_sale = rows_on_sale(@rows)
  prove has_distinct_words(on_sale) and is_written_before(on_sale, version)
  origins = matching.match_lines(on_sale, lines)
  prove are_origins(origins, on_sale, lines)
  rows = renewed_rows(on_sale, lines, origins, version, space.wrap)
  prove has_distinct_words(rows)
  cleaned = Board { rows }
  tallest = max(cleaned.height(:left), cleaned.height(:right))
  if tallest > space.rows { panic("the board is sized to hold every version") }
  cleaned
}
