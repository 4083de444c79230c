// The terms of the board's claims. None of this runs, and it's kept apart from the code that it
// checks, however alike they look.
part of board

// ---- Words ----

spec fn says(entry: Entry, line: Line) -> Bool {
  entry.sold_out_in is none and entry.line() == line
}

spec fn share_no_word(entry: Entry, other: Entry) -> Bool {
  share_no_id(entry.words(), other.words())
}

// No two words have the same id, so each step is about just one word.
pub spec fn has_distinct_words(entries: [Entry]) -> Bool {
  every j in 0..entries.size {
    are_distinct(entries[j].words()) and every i in 0..j { share_no_word(entries[i], entries[j]) }
  }
}

pub spec fn is_written_before(entries: [Entry], version: Int) -> Bool {
  every entry in entries { entry.words().all(word => word.id.source.version < version) }
}

// Each word of `entries` is either written in `version` and uncrossed, or was on the board before
// and looks the same.
pub spec fn is_new_or_kept(entries: [Entry], before: [Entry], version: Int) -> Bool {
  every entry in entries {
    every word in entry.words() {
      (word.id.source.version == version and not word.is_replaced and not entry.is_sold_out())
        or before.any(earlier => earlier.kind == entry.kind and is_among(word, earlier.words()))
    }
  }
}

pub spec fn are_wrapped(entries: [Entry], wrap: Wrap?) -> Bool {
  every entry in entries { are_breaks(entry.breaks, entry.line(), wrap) }
}

// Each of the entry's words is new at `source`, or is one of the words of the entry at `origin`.
spec fn is_made_from(entry: Entry, entries: [Entry], origin: Size?, source: Source) -> Bool {
  every word in entry.words() {
    is_new(word, source)
      or (origin is some(from) and from < entries.size and is_among(word, entries[from].words()))
  }
}

// ---- Which entries the lines take over ----

// Each line is matched with an entry of its own kind, if any.
spec fn are_origins(origins: [Size?], entries: [Entry], lines: [Line]) -> Bool {
  origins.size == lines.size and uses_entries_once(origins) and every to, origin in origins {
    if origin is some(from) { from < entries.size and entries[from].kind == lines[to].kind }
  }
}

// Whether `written` says the lines, with no word of an entry that none of them has taken over.
spec fn Revision.is_written_as(self, written: [Entry]) -> Bool {
  are_origins(@origins, @entries, @lines)
    and has_distinct_words(@entries)
    and has_distinct_words(written)
    and written.size == @lines.size
    and (every to, entry in written { says(entry, @lines[to]) })
    and every from, entry in @entries {
      @origins.has(from) or written.all(other => share_no_word(other, entry))
    }
}

// Whether the entry at `from` is a dish that no line is matched with.
spec fn Revision.is_dropped(self, from: Int) -> Bool {
  0 <= from < @entries.size and @entries[from].kind == :dish and not @origins.has(from)
}

spec fn is_listed_once(lines: [Line], line: Line) -> Bool {
  every j in 0..lines.size {
    every i in 0..j { lines[i] != line or lines[j] != line }
  }
}

// No line could be the dish at `from`: any that's like it is plainly another dish, left unchanged.
spec fn Revision.is_left_out(self, from: Int) -> Bool {
  every to, line in @lines {
    if is_alike(@entries, @lines, from, to) {
      not says(@entries[from], line)
        and (any at in 0..@entries.size { is_same_dish(@entries, @lines, @origins, at, to) })
        and is_listed_once(@lines, line)
    }
  }
}

// The version in which a dish sold out, if it isn't in `version`.
spec fn sold_out_since(dish: Entry, version: Int) -> Int { dish.sold_out_in else version }

spec fn is_crossed_out(entry: Entry, dish: Entry, version: Int) -> Bool {
  entry.sold_out_in == sold_out_since(dish, version)
    and entry.kind == dish.kind
    and entry.name == dish.name
    and entry.price == dish.price
    and entry.breaks == dish.breaks
}

// ---- Headings ----

// The position of the last of these entries that's a heading, unless the divider comes after it.
spec fn last_heading(entries: [Entry]) -> Int? {
  at = try entries.find_last_where(entry => entry.kind is :heading | :divider)
  if entries[at].kind == :heading { at } else { none }
}

// The position of the heading above the entry at `from`, if no line is matched with that.
spec fn Revision.gone_heading(self, from: Int) -> Int? {
  if not 0 <= from <= @entries.size { return none }
  at = try last_heading(@entries[..from])
  if @origins.has(at) { none } else { at }
}

// The heading that an entry at this position in a column is under.
spec fn heading_over(entries: [Entry], at: Int) -> Entry? {
  if not 0 < at <= entries.size { return none }
  if entries[at - 1].kind == :heading { entries[at - 1] } else { heading_over(entries, at - 1) }
}

// Whether `heading` is the one that the dish at `from` had: crossed out if no line has taken over
// its entry, and otherwise as that line words it.
spec fn Revision.is_own_heading(self, heading: Entry?, from: Int) -> Bool {
  if not 0 <= from <= @entries.size { return false }
  had = last_heading(@entries[..from]) else return true
  now = heading else return false
  if not @origins.has(had) { return is_crossed_out(now, @entries[had], @version) }
  any to, line in @lines {
    @origins.get(to) is some(some(used)) and used == had and says(now, line)
  }
}

// Each sold-out dish that's shown belongs in this column, and is under the heading that it had.
spec fn Revision.are_under_own_headings(self, shown: [Entry], column: Column) -> Bool {
  opaque
  every at, entry in shown {
    if entry.kind == :dish and entry.is_sold_out() {
      any from, dish in @entries {
        is_crossed_out(entry, dish, @version)
          and @home_of(from) == column
          and @is_own_heading(heading_over(shown, at), from)
      }
    }
  }
}

spec fn sells_nothing_under_crossed_heading(shown: [Entry]) -> Bool {
  every at, entry in shown {
    if entry.kind == :dish and not entry.is_sold_out() {
      heading_over(shown, at)?.sold_out_in is none
    }
  }
}

// A sold-out dish comes straight after each crossed-out heading.
spec fn has_no_bare_heading(entries: [Entry]) -> Bool {
  every at, entry in entries {
    if entry.kind == :heading and entry.is_sold_out() {
      at + 1 < entries.size and entries[at + 1].kind == :dish and entries[at + 1].is_sold_out()
    }
  }
}

// ---- Columns ----

// The column in which the entry at `from` belongs if it's crossed out. That's the one to which its
// heading goes, or else the one that it's in.
spec fn Revision.home_of(self, from: Int) -> Column {
  if 0 <= from < @entries.size
      and last_heading(@entries[..from + 1]) is some(heading)
      and @origins.find_where(origin => origin is some(used) and used == heading) is some(to) {
    return column_of_line(@lines, to)
  }

  column_of_entry(@entries, from)
}

// Whether `entry` is one that no line has taken over and that belongs in the column, crossed out.
spec fn Revision.is_left_over(self, entry: Entry, column: Column) -> Bool {
  entry.kind != :divider and any from, had in @entries {
    not @origins.has(from) and @home_of(from) == column and is_crossed_out(entry, had, @version)
  }
}

// The rules about a column's room and its headings.
spec fn Revision.is_arranged(self, shown: [Entry], column: Column) -> Bool {
  opaque
  height_of(shown) <= @space.rows
    and @wipes_only_for_room(shown, column)
    and @are_under_own_headings(shown, column)
    and sells_nothing_under_crossed_heading(shown)
    and has_no_bare_heading(shown)
}
