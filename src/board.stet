// What's on the board between changes, and how each version of the menu changes it.
part places, wiping, arranging, cleaning, proofs/board

import ./columns { Column, Split, column_of_line, column_of_entry }
import ./matching { Origins, is_unchanged, uses_entries_once }
import ./menu { Line, Version }
import ./resemblance { is_alike, is_repriced, is_same_dish }
import ./entry as entry {
  Entry, Source, are_distinct, current_words, height_of, is_among, is_new, share_no_id,
}
import ./sections { Section }
import ./sequences
import ./wrapping { Wrap, are_breaks }

// The room that there is to write in, in each column.
pub data Space { rows: Size, width: Size, wrap: Wrap? = none }

// The entries run down from the top of each column, with no free row between them.
pub data Board { entries: List<Entry> = [] }

pub fn Board.column(self, column: Column) -> [Entry] {
  columns.of_entries(@entries).column(@entries, column)
}

fn entries_on_sale(entries: [Entry]) -> List<Entry> {
  entries.filter(entry => not entry.is_sold_out())
}

// What the board says, leaving out all that's crossed out.
pub fn Board.reading(self) -> List<Line> {
  claim result == @entries.filter(entry => entry.sold_out_in is none).map(entry => entry.line())

  entries_on_sale(@entries).map(entry => entry.line())
}

spec fn says(entry: Entry, line: Line) -> Bool {
  entry.sold_out_in is none and entry.line() == line
}

spec fn share_no_word(entry: Entry, other: Entry) -> Bool {
  share_no_id(entry.words(), other.words())
}

// No two words have the same id, so each step is about just one word.
pub spec fn has_distinct_words(entries: [Entry]) -> Bool {
  every j in 0..entries.size {
    are_distinct(entries[j].words()) and every i in 0..j { share_no_word(entries[i], entries[j]) }
  }
}

proof fn reordering_keeps_distinct(entries: [Entry], reordered: [Entry]) {
  require has_distinct_words(entries), is_permutation(reordered, entries)
  claim has_distinct_words(reordered)
}

pub spec fn is_written_before(entries: [Entry], version: Int) -> Bool {
  every entry in entries { entry.words().all(word => word.id.source.version < version) }
}

// Each word of `entries` is either written in `version` and uncrossed, or was on the board before
// and looks the same.
pub spec fn is_new_or_kept(entries: [Entry], before: [Entry], version: Int) -> Bool {
  every entry in entries {
    every word in entry.words() {
      (word.id.source.version == version and not word.is_replaced and not entry.is_sold_out())
        or before.any(earlier => earlier.kind == entry.kind and is_among(word, earlier.words()))
    }
  }
}

pub spec fn are_wrapped(entries: [Entry], wrap: Wrap?) -> Bool {
  every entry in entries { are_breaks(entry.breaks, entry.line(), wrap) }
}

// The version in which a dish sold out, if it isn't in `version`.
spec fn sold_out_since(dish: Entry, version: Int) -> Int { dish.sold_out_in else version }

spec fn is_crossed_out(entry: Entry, dish: Entry, version: Int) -> Bool {
  entry.sold_out_in == sold_out_since(dish, version)
    and entry.kind == dish.kind
    and entry.name == dish.name
    and entry.price == dish.price
    and entry.breaks == dish.breaks
}

// Whether the entry at `from` is a dish that no line is matched with.
spec fn is_dropped(entries: [Entry], origins: [Size?], from: Int) -> Bool {
  0 <= from < entries.size and entries[from].kind == :dish and not origins.has(from)
}

// The position of the last of these entries that's a heading, unless the divider comes after it.
spec fn last_heading(entries: [Entry]) -> Int? {
  at = try entries.find_last_where(entry => entry.kind is :heading | :divider)
  if entries[at].kind == :heading { at } else { none }
}

// The column in which the entry at `from` belongs if it's crossed out. That's the one to which its
// heading goes, or else the one that it's in.
spec fn home_of(entries: [Entry], lines: [Line], origins: [Size?], from: Int) -> Column {
  if 0 <= from < entries.size
      and last_heading(entries[..from + 1]) is some(heading)
      and origins.find_where(origin => origin is some(used) and used == heading) is some(to) {
    return column_of_line(lines, to)
  }

  column_of_entry(entries, from)
}

// The heading that an entry at this position in a column is under.
spec fn heading_over(entries: [Entry], at: Int) -> Entry? {
  if not 0 < at <= entries.size { return none }
  if entries[at - 1].kind == :heading { entries[at - 1] } else { heading_over(entries, at - 1) }
}

// A sold-out dish comes straight after each crossed-out heading.
spec fn has_no_bare_heading(entries: [Entry]) -> Bool {
  every at, entry in entries {
    if entry.kind == :heading and entry.is_sold_out() {
      at + 1 < entries.size and entries[at + 1].kind == :dish and entries[at + 1].is_sold_out()
    }
  }
}

// The position of the heading above the entry at `from`, if no line is matched with that.
spec fn gone_heading(entries: [Entry], origins: [Size?], from: Int) -> Int? {
  if not 0 <= from <= entries.size { return none }
  at = try last_heading(entries[..from])
  if origins.has(at) { none } else { at }
}

// Whether `heading` is the one that the dish at `from` had: crossed out if no line has taken over
// its entry, and otherwise as that line words it.
spec fn is_own_heading(
  heading: Entry?,
  entries: [Entry],
  lines: [Line],
  origins: [Size?],
  from: Int,
  version: Int,
) -> Bool {
  if not 0 <= from <= entries.size { return false }
  had = last_heading(entries[..from]) else return true
  now = heading else return false
  if not origins.has(had) { return is_crossed_out(now, entries[had], version) }
  any to, line in lines {
    origins.get(to) is some(some(used)) and used == had and says(now, line)
  }
}

// Each sold-out dish that's shown belongs in this column, and is under the heading that it had.
spec fn are_under_own_headings(
  shown: [Entry],
  column: Column,
  entries: [Entry],
  lines: [Line],
  origins: [Size?],
  version: Int,
) -> Bool {
  opaque
  every at, entry in shown {
    if entry.kind == :dish and entry.is_sold_out() {
      any from, dish in entries {
        is_crossed_out(entry, dish, version)
          and home_of(entries, lines, origins, from) == column
          and is_own_heading(heading_over(shown, at), entries, lines, origins, from, version)
      }
    }
  }
}

spec fn sells_nothing_under_crossed_heading(shown: [Entry]) -> Bool {
  every at, entry in shown {
    if entry.kind == :dish and not entry.is_sold_out() {
      heading_over(shown, at)?.sold_out_in is none
    }
  }
}

spec fn is_listed_once(lines: [Line], line: Line) -> Bool {
  every j in 0..lines.size {
    every i in 0..j { lines[i] != line or lines[j] != line }
  }
}

// No line could be the dish at `from`: any that's like it is plainly another dish, left unchanged.
spec fn is_left_out(entries: [Entry], lines: [Line], origins: [Size?], from: Int) -> Bool {
  every to, line in lines {
    if is_alike(entries, lines, from, to) {
      not says(entries[from], line)
        and (any at in 0..entries.size { is_same_dish(entries, lines, origins, at, to) })
        and is_listed_once(lines, line)
    }
  }
}

// A sold-out dish, or a heading that has gone and stays for such a dish.
data SoldOut {
  entry: Entry,
  from: Size,              // its old position
  lines_above: Size,       // how many of its column's new lines are above where it stood
  gone_section: Section?,  // its old section, if no line has taken over that one's heading
}

// No entry is there twice, and each heading is followed by its dishes, of which it has at least
// one.
spec fn are_grouped(sold_out: [SoldOut]) -> Bool {
  sold_out.all_distinct(each => each.from) and every at, each in sold_out {
    if each.entry.kind == :heading {
      each.gone_section == each.from
        and at + 1 < sold_out.size
        and sold_out[at + 1].entry.kind == :dish
        and sold_out[at + 1].gone_section == each.gone_section
    } else {
      each.entry.kind == :dish
        and (each.gone_section is none
          or (at > 0 and sold_out[at - 1].gone_section == each.gone_section))
    }
  }
}

fn crossed_out(entry: Entry, version: Int) -> Entry {
  Entry { ..entry, sold_out_in: entry.sold_out_in else version }
}

// The column's dishes that none of the lines is, including those that sold out earlier, in their
// old order. A heading that has gone comes before its first.
fn sold_out_entries(
  entries: [Entry],
  lines: [Line],
  origins: Origins,
  version: Int,
  column: Column,
) -> List<SoldOut> {
  proved require are_origins(origins, entries, lines)
  claim every each in result {
    each.entry.kind == :heading
      or is_in_section(
        entries,
        columns.of_lines(lines).column(lines, column),
        columns.of_lines(lines).column(origins, column),
        each.from,
        each.lines_above,
      )
  }

  claim every each in result {
    each.from < entries.size
      and not origins.has(each.from)
      and home_of(entries, lines, origins, each.from) == column
      and is_crossed_out(each.entry, entries[each.from], version)
      and (each.entry.kind == :heading
        or each.gone_section == gone_heading(entries, origins, each.from))
  }

  claim every from in 0..entries.size {
    if is_dropped(entries, origins, from) and home_of(entries, lines, origins, from) == column {
      result.any(dish => dish.from == from)
    }
  }

  claim are_grouped(result)

  split = columns.of_lines(lines)
  (own_lines, own_origins) = (split.column(lines, column), split.column(origins, column))
  dish_places = places_of_dishes(entries, own_lines, own_origins)
  section_places = places_of_sections(entries, own_lines, own_origins, column)
  homes = homes_of(entries, lines, origins)
  destinations = destinations_of(entries, origins)
  old_sections = sections.of_entries(entries)
  var sold_out = List<SoldOut>()
  for from, entry in entries {
    invariant are_grouped(sold_out) and sold_out.all(each => each.from < from)
    invariant if gone_heading(entries, origins, from) is some(at)
        and sold_out.last()?.gone_section != at {
      sold_out.all(each => each.from < at)
    }

    if entry.kind != :dish or homes[from] != column or destinations[from] is not none { continue }
    gone_section: Section? = if old_sections[from] is some(at) and destinations[at] is none {
      at
    } else {
      none
    }

    if gone_section is some(at) and sold_out.last()?.gone_section != at {
      heading = crossed_out(entries[at], version)
      sold_out.push(SoldOut {
        entry: heading,
        from: at,
        lines_above: section_places[at],
        gone_section,
      })
    }

    dish = crossed_out(entry, version)
    sold_out.push(SoldOut { entry: dish, from, lines_above: dish_places[from], gone_section })
  }

  sold_out
}

// Each of the entry's words is new at `source`, or is one of the words of the entry at `origin`.
spec fn is_made_from(entry: Entry, entries: [Entry], origin: Size?, source: Source) -> Bool {
  every word in entry.words() {
    is_new(word, source)
      or (origin is some(from) and from < entries.size and is_among(word, entries[from].words()))
  }
}

fn entries_for(
  entries: [Entry],
  lines: [Line],
  origins: Origins,
  version: Int,
  space: Space,
) -> List<Entry> {
  proved require origins.size == lines.size
  proved require has_distinct_words(entries) and is_written_before(entries, version)
  claim result.size == lines.size
  claim every to, entry in result { entry.line() == lines[to] and not entry.is_sold_out() }
  claim if are_wrapped(entries, space.wrap) { are_wrapped(result, space.wrap) }
  claim every to, entry in result {
    if is_unchanged(entries, lines, origins, to) { entries.has(entry) }
  }

  claim every to, entry in result {
    if origins[to] is some(from)
        and from < entries.size
        and entries[from].line().name == lines[to].name {
      current_words(entry.name) == current_words(entries[from].name)
    }
  }

  claim every to, entry in result {
    are_distinct(entry.words())
      and is_made_from(entry, entries, origins[to], Source { version, line: to })
  }

  var written = List<Entry>()
  for to, line in lines {
    source = Source { version, line: to }
    written.push(match origins[to] {
      some(from) => entries[from].revised(line, source, space.width, space.wrap)
      none => Entry.fresh(line, source, space.wrap)
    })
  }

  written
}

// Whether `entry` is one that no line has taken over and that belongs in the column, crossed out.
spec fn is_left_over(
  entry: Entry,
  column: Column,
  entries: [Entry],
  lines: [Line],
  origins: [Size?],
  version: Int,
) -> Bool {
  entry.kind != :divider and any from, had in entries {
    not origins.has(from)
      and home_of(entries, lines, origins, from) == column
      and is_crossed_out(entry, had, version)
  }
}

// Whether `written` says the lines, with no word of an entry that none of them has taken over.
spec fn are_written_for(
  written: [Entry],
  entries: [Entry],
  lines: [Line],
  origins: [Size?],
) -> Bool {
  are_origins(origins, entries, lines)
    and has_distinct_words(entries)
    and has_distinct_words(written)
    and written.size == lines.size
    and (every to, entry in written { says(entry, lines[to]) })
    and every from, entry in entries {
      origins.has(from) or written.all(other => share_no_word(other, entry))
    }
}

// The rules about a column's room and its headings.
spec fn is_arranged(
  shown: [Entry],
  column: Column,
  entries: [Entry],
  lines: [Line],
  origins: [Size?],
  version: Int,
  space: Space,
) -> Bool {
  opaque
  height_of(shown) <= space.rows
    and wipes_only_for_room(shown, column, entries, lines, origins, version, space)
    and are_under_own_headings(shown, column, entries, lines, origins, version)
    and sells_nothing_under_crossed_heading(shown)
    and has_no_bare_heading(shown)
}

// One column of the next board. `written` has an entry for each of the lines, in both columns.
fn next_column(
  entries: [Entry],
  lines: [Line],
  origins: Origins,
  written: [Entry],
  version: Int,
  space: Space,
  column: Column,
) -> List<Entry> {
  proved require are_written_for(written, entries, lines, origins)
  claim entries_on_sale(result) == columns.of_lines(lines).column(written, column)
  claim every entry in result {
    if entry.is_sold_out() {
      is_left_over(entry, column, entries, lines, origins, version)
    }
  }

  claim has_distinct_words(result)
  claim is_arranged(result, column, entries, lines, origins, version, space)

  on_sale = columns.of_lines(lines).column(written, column)
  var sold_out = sold_out_entries(entries, lines, origins, version, column)
  spec all_sold_out = sold_out
  free_rows: Size = space.rows - on_sale.sum(entry => entry.height())
  make_room(edit sold_out, free_rows)

  prove has_distinct_words(sold_out.map(dish => dish.entry)) by {
    crossing_keeps_distinct(entries, sold_out, version)
  }

  prove every entry in on_sale {
    every dish in sold_out { share_no_word(entry, dish.entry) }
  }

  arranged = arrange(on_sale, sold_out)
  proof heights_add_up(arranged, on_sale, sold_out)
  proof wiped_only_for_room(
    arranged, sold_out, all_sold_out, free_rows, column, entries, lines, origins, version, space,
  )
  proof reordering_keeps_distinct(on_sale + sold_out.map(dish => dish.entry), arranged)
  proof placed_is_under_own_heading(
    arranged,
    on_sale,
    sold_out,
    column,
    entries,
    lines,
    origins,
    version,
    columns.of_lines(lines).span(column, lines.size).0,
  )
  arranged
}

// Puts the entries that are on sale and those that stay as sold out in their columns.
fn next_board(
  entries: [Entry],
  lines: [Line],
  origins: Origins,
  written: [Entry],
  version: Int,
  space: Space,
) -> Board {
  require columns.of_entries(entries).at is none or columns.of_lines(lines).at is not none
  proved require are_written_for(written, entries, lines, origins)
  claim entries_on_sale(result.entries) == written and has_distinct_words(result.entries)
  claim every entry in written { result.entries.has(entry) }
  claim every entry in result.entries {
    written.has(entry) or any from, had in entries {
      not origins.has(from) and is_crossed_out(entry, had, version)
    }
  }

  claim is_arranged(result.column(:left), :left, entries, lines, origins, version, space)
  claim is_arranged(result.column(:right), :right, entries, lines, origins, version, space)

  left = next_column(entries, lines, origins, written, version, space, :left)
  prove left.all(entry => entry.kind != :divider)
  divider = columns.of_lines(lines).at else return Board { entries: left }
  right = next_column(entries, lines, origins, written, version, space, :right)
  proof columns_share_no_word(left, right, divider, written, entries, lines, origins, version)
  Board { entries: left + [written[divider]] + right }
}

// The board after it has been changed to say `lines`. Each version needs a higher number than the
// one before, and has to fit in the space. Once one has had a divider, the rest need one too.
pub fn Board.changed_to(self, lines: [Line], version: Int, space: Space) -> Board {
  proved require has_distinct_words(@entries) and is_written_before(@entries, version)
  claim result.reading() == lines
  claim has_distinct_words(result.entries)
  claim is_new_or_kept(result.entries, @entries, version)
  claim if are_wrapped(@entries, space.wrap) { are_wrapped(result.entries, space.wrap) }

  // An unchanged line keeps the very words that it had.
  spec matched = matching.match_lines(@entries, lines)
  claim every to, line in lines {
    every from in 0..@entries.size {
      if is_same_dish(@entries, lines, matched, from, to) {
        result.entries.any(entry => says(entry, line) and @entries.has(entry))
      }
    }
  }

  // A dish whose prices alone change keeps the very words of its name, and isn't shown as sold out.
  claim every from, dish in @entries {
    every to in 0..lines.size {
      if is_repriced(@entries, lines, from, to) {
        current_words(entries_on_sale(result.entries)[to].name) == current_words(dish.name)
          and every entry in result.entries {
            if entry.is_sold_out() {
              any at, other in @entries { at != from and is_crossed_out(entry, other, version) }
            }
          }
      }
    }
  }

  // A dish that isn't in this version stays, crossed out, unless its column is full. A full column
  // wipes the dish that sold out first, or the lowest of those.
  claim every column: Column {
    height_of(result.column(column)) <= space.rows
      and wipes_only_for_room(
        result.column(column),
        column,
        @entries,
        lines,
        matched,
        version,
        space,
      )
  }

  // That includes each dish that has plainly been left out.
  claim every from, dish in @entries {
    if dish.kind == :dish and is_left_out(@entries, lines, matched, from) {
      is_dropped(@entries, matched, from)
    }
  }

  // A sold-out dish that had a heading is under that heading, or its rewording. It only changes
  // column along with that.
  claim every column: Column {
    are_under_own_headings(result.column(column), column, @entries, lines, matched, version)
  }

  // No dish on sale is under a crossed-out heading, and no such heading is left without a dish.
  claim every column: Column {
    sells_nothing_under_crossed_heading(result.column(column))
      and has_no_bare_heading(result.column(column))
  }

  origins = matching.match_lines(@entries, lines)
  prove are_origins(origins, @entries, lines)

  // Each line that's like a left-out dish is matched with its own entry, so none takes the dish's.
  prove every to, origin in origins {
    if origin is some(from) { not is_left_out(@entries, lines, origins, from) }
  } by {
    prove if origin is some(from) and is_left_out(@entries, lines, origins, from) {
      is_unchanged(@entries, lines, origins, to)
    }
  }

  written = entries_for(@entries, lines, origins, version, space)
  prove has_distinct_words(written)
  prove every from, entry in @entries {
    origins.has(from) or written.all(other => share_no_word(other, entry))
  }

  next_board(@entries, lines, origins, written, version, space)
}

// The board once the version with this number has taken effect.
pub fn Board.after(self, version: Version, number: Int, space: Space) -> Board {
  proved require has_distinct_words(@entries) and is_written_before(@entries, number)
  claim if version.is_clean {
    result == @cleaned_to(version.lines, number, space) and show_only(result.entries, version.lines)
  } else {
    result == @changed_to(version.lines, number, space)
  }

  claim result.reading() == version.lines
  claim has_distinct_words(result.entries) and is_new_or_kept(result.entries, @entries, number)
  claim if are_wrapped(@entries, space.wrap) { are_wrapped(result.entries, space.wrap) }

  if version.is_clean { return @cleaned_to(version.lines, number, space) }
  @changed_to(version.lines, number, space)
}
