// Starts the board afresh, for a version that says `clean`.
part of board

// The entries are these lines and nothing else, with no word crossed out.
pub spec fn show_only(entries: [Entry], lines: [Line]) -> Bool {
  entries.size == lines.size and every to, entry in entries {
    says(entry, lines[to]) and entry.words().all(word => not word.is_replaced)
  }
}

spec fn has_words_of(entry: Entry, had: Entry) -> Bool {
  entry.name == uncrossed(had.name) and entry.price == uncrossed(had.price)
}

// Whether the entry is of the line's kind, and has its name.
spec fn is_named(entry: Entry, line: Line) -> Bool {
  entry.kind == line.kind and entry.line().name == line.name
}

fn Revision.renewed_entries(self) -> List<Entry> {
  proved require are_origins(@origins, @entries, @lines)
  proved require has_distinct_words(@entries) and is_written_before(@entries, @version)
  claim show_only(result, @lines) and are_wrapped(result, @space.wrap)
  claim every to, entry in result {
    if @origins[to] is some(from) and is_named(@entries[from], @lines[to]) {
      entry.name == uncrossed(@entries[from].name)
        and (@entries[from].line() != @lines[to] or entry.price == uncrossed(@entries[from].price))
    }
  }

  claim every to, entry in result {
    are_distinct(entry.words()) and every word in entry.words() {
      is_new(word, Source { version: @version, line: to })
        or (@origins[to] is some(from)
          and is_named(@entries[from], @lines[to])
          and @entries[from].words().has(word))
    }
  }

  var written = List<Entry>()
  for to, line in @lines {
    source = Source { version: @version, line: to }
    written.push(match @origins[to] {
      some(from) => @entries[from].renewed(line, source, @space.wrap)
      none => Entry.fresh(line, source, @space.wrap)
    })
  }

  written
}

// The board with `lines` on it and nothing else. It isn't simply written on an empty one, since an
// unchanged line must never be erased and rewritten, and nor must a repriced dish's name.
pub fn Board.cleaned_to(self, lines: [Line], version: Int, space: Space) -> Board {
  proved require has_distinct_words(@entries) and is_written_before(@entries, version)
  claim show_only(result.entries, lines) and result.reading() == lines
  claim has_distinct_words(result.entries) and is_new_or_kept(result.entries, @entries, version)
  claim are_wrapped(result.entries, space.wrap)
  claim every column: Column { height_of(result.column(column)) <= space.rows }

  // An unchanged line keeps the very words that it had, apart from any that were crossed out.
  spec before = entries_on_sale(@entries)
  spec matched = matching.match_lines(before, lines)
  claim every to, line in lines {
    every from in 0..before.size {
      if is_same_dish(before, lines, matched, from, to) {
        result.entries.any(
          entry => says(entry, line) and before.any(had => has_words_of(entry, had))
        )
      }
    }
  }

  // A dish whose prices alone change keeps the very words of its name.
  claim every from, dish in before {
    every to in 0..lines.size {
      if is_repriced(before, lines, from, to) { result.entries[to].name == uncrossed(dish.name) }
    }
  }

  // Nothing is left of the old board but uncrossed dishes and headings that keep their names.
  claim every entry in result.entries {
    every word in entry.words() {
      word.id.source.version == version
        or before.any(had => is_named(had, entry.line()) and had.words().has(word))
    }
  }

  on_sale = entries_on_sale(@entries)
  prove has_distinct_words(on_sale) and is_written_before(on_sale, version)
  origins = matching.match_lines(on_sale, lines)
  prove are_origins(origins, on_sale, lines)
  revision = Revision { entries: on_sale, lines, origins, version, space }
  entries = revision.renewed_entries()
  prove has_distinct_words(entries)
  cleaned = Board { entries }
  if cleaned.tallest() > space.rows { panic("the board is sized to hold every version") }
  cleaned
}
