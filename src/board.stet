// What's on the board between changes, and how each version of the menu changes it. The new lines
// are matched with the old entries, and those are revised. Then, in each column, what's left over
// is crossed out, wiped if there's no room for it, and arranged among the rest.
part sold_out, places, wiping, arranging, cleaning, specs/board, proofs/board

import ./columns { Column, Split, column_of_line, column_of_entry }
import ./entry { Entry, Source, are_distinct, uncrossed, height_of, is_among, is_new, share_no_id }
import ./matching { Origins, is_unchanged, uses_entries_once }
import ./menu { Line, Version }
import ./resemblance { is_alike, is_repriced, is_same_dish }
import ./sections { Section }
import ./sequences
import ./wrapping { Wrap, are_breaks }

// The room that there is to write in, in each column.
pub data Space { rows: Size, width: Size, wrap: Wrap? = none }

// The entries run down from the top of each column, with no free row between them.
pub data Board { entries: List<Entry> = [] }

pub fn Board.column(self, column: Column) -> [Entry] {
  columns.of_entries(@entries).column(@entries, column)
}

fn Board.height(self, column: Column) -> Int { @column(column).sum(entry => entry.height()) }

// The rows that its taller column takes.
pub fn Board.tallest(self) -> Int { max(@height(:left), @height(:right)) }

fn entries_on_sale(entries: [Entry]) -> List<Entry> {
  entries.filter(entry => not entry.is_sold_out())
}

// What the board says, leaving out all that's crossed out.
pub fn Board.reading(self) -> List<Line> {
  claim result == @entries.filter(entry => entry.sold_out_in is none).map(entry => entry.line())

  entries_on_sale(@entries).map(entry => entry.line())
}

// The board once the version with this number has taken effect.
pub fn Board.after(self, version: Version, number: Int, space: Space) -> Board {
  proved require has_distinct_words(@entries) and is_written_before(@entries, number)
  claim if version.is_clean {
    result == @cleaned_to(version.lines, number, space) and show_only(result.entries, version.lines)
  } else {
    result == @changed_to(version.lines, number, space)
  }

  claim result.reading() == version.lines
  claim has_distinct_words(result.entries) and is_new_or_kept(result.entries, @entries, number)
  claim if are_wrapped(@entries, space.wrap) { are_wrapped(result.entries, space.wrap) }

  if version.is_clean { return @cleaned_to(version.lines, number, space) }
  @changed_to(version.lines, number, space)
}

// A version that's being put on the board.
data Revision {
  entries: [Entry],  // what's there now
  lines: [Line],     // what it has to say
  origins: [Size?],  // which entry each line is
  version: Int,
  space: Space,
}

// The board after it has been changed to say `lines`. Each version needs a higher number than the
// one before, and has to fit in the space. Once one has had a divider, the rest need one too.
pub fn Board.changed_to(self, lines: [Line], version: Int, space: Space) -> Board {
  proved require has_distinct_words(@entries) and is_written_before(@entries, version)
  claim result.reading() == lines
  claim has_distinct_words(result.entries)
  claim is_new_or_kept(result.entries, @entries, version)
  claim if are_wrapped(@entries, space.wrap) { are_wrapped(result.entries, space.wrap) }

  spec matched = matching.match_lines(@entries, lines)
  spec change = Revision { entries: @entries, lines, origins: matched, version, space }

  // An unchanged line keeps the very words that it had.
  claim every to, line in lines {
    every from in 0..@entries.size {
      if is_same_dish(@entries, lines, matched, from, to) {
        result.entries.any(entry => says(entry, line) and @entries.has(entry))
      }
    }
  }

  // A dish whose prices alone change keeps the very words of its name, and isn't shown as sold out.
  claim every from, dish in @entries {
    every to in 0..lines.size {
      if is_repriced(@entries, lines, from, to) {
        uncrossed(entries_on_sale(result.entries)[to].name) == uncrossed(dish.name)
          and every entry in result.entries {
            if entry.is_sold_out() {
              any at, other in @entries { at != from and is_crossed_out(entry, other, version) }
            }
          }
      }
    }
  }

  // A dish that isn't in this version stays, crossed out, unless its column is full. A full column
  // wipes the dish that sold out first, or the lowest of those.
  claim every column: Column {
    height_of(result.column(column)) <= space.rows
      and change.wipes_only_for_room(result.column(column), column)
  }

  // That includes each dish that has plainly been left out.
  claim every from, dish in @entries {
    if dish.kind == :dish and change.is_left_out(from) { change.is_dropped(from) }
  }

  // A sold-out dish that had a heading is under that heading, or its rewording. It only changes
  // column along with that.
  claim every column: Column { change.are_under_own_headings(result.column(column), column) }

  // No dish on sale is under a crossed-out heading, and no such heading is left without a dish.
  claim every column: Column {
    sells_nothing_under_crossed_heading(result.column(column))
      and has_no_bare_heading(result.column(column))
  }

  origins = matching.match_lines(@entries, lines)
  revision = Revision { entries: @entries, lines, origins, version, space }
  prove are_origins(origins, @entries, lines)

  // Each line that's like a left-out dish is matched with its own entry, so none takes the dish's.
  prove every to, origin in origins {
    if origin is some(from) { not revision.is_left_out(from) }
  } by {
    prove if origin is some(from) and revision.is_left_out(from) {
      is_unchanged(@entries, lines, origins, to)
    }
  }

  written = revision.revised_entries()
  prove has_distinct_words(written)
  prove every from, entry in @entries {
    origins.has(from) or written.all(other => share_no_word(other, entry))
  }

  revision.next_board(written)
}

// An entry for each line, with as many of its old words as it can keep.
fn Revision.revised_entries(self) -> List<Entry> {
  proved require @origins.size == @lines.size
  proved require has_distinct_words(@entries) and is_written_before(@entries, @version)
  claim result.size == @lines.size
  claim every to, entry in result { entry.line() == @lines[to] and not entry.is_sold_out() }
  claim if are_wrapped(@entries, @space.wrap) { are_wrapped(result, @space.wrap) }
  claim every to, entry in result {
    if is_unchanged(@entries, @lines, @origins, to) { @entries.has(entry) }
  }

  claim every to, entry in result {
    if @origins[to] is some(from)
        and from < @entries.size
        and @entries[from].line().name == @lines[to].name {
      uncrossed(entry.name) == uncrossed(@entries[from].name)
    }
  }

  claim every to, entry in result {
    are_distinct(entry.words())
      and is_made_from(entry, @entries, @origins[to], Source { version: @version, line: to })
  }

  var written = List<Entry>()
  for to, line in @lines {
    source = Source { version: @version, line: to }
    written.push(match @origins[to] {
      some(from) => @entries[from].revised(line, source, @space.width, @space.wrap)
      none => Entry.fresh(line, source, @space.wrap)
    })
  }

  written
}

// Puts the entries that are on sale and those that stay as sold out in their columns.
fn Revision.next_board(self, written: [Entry]) -> Board {
  require columns.of_entries(@entries).at is none or columns.of_lines(@lines).at is not none
  proved require @is_written_as(written)
  claim entries_on_sale(result.entries) == written and has_distinct_words(result.entries)
  claim every entry in result.entries {
    written.has(entry) or any from, had in @entries {
      not @origins.has(from) and is_crossed_out(entry, had, @version)
    }
  }

  claim @is_arranged(result.column(:left), :left)
  claim @is_arranged(result.column(:right), :right)

  left = @next_column(written, :left)
  prove left.all(entry => entry.kind != :divider)
  divider = columns.of_lines(@lines).at else return Board { entries: left }
  right = @next_column(written, :right)
  proof @columns_share_no_word(left, right, divider, written)
  Board { entries: left + [written[divider]] + right }
}

// One column of the next board. `written` has an entry for each of the lines, in both columns.
fn Revision.next_column(self, written: [Entry], column: Column) -> List<Entry> {
  proved require @is_written_as(written)
  claim entries_on_sale(result) == columns.of_lines(@lines).column(written, column)
  claim every entry in result {
    if entry.is_sold_out() { @is_left_over(entry, column) }
  }

  claim has_distinct_words(result)
  claim @is_arranged(result, column)

  on_sale = columns.of_lines(@lines).column(written, column)
  var sold_out = @sold_out_entries(column)
  spec all_sold_out = sold_out
  free_rows: Size = @space.rows - on_sale.sum(entry => entry.height())
  make_room(edit sold_out, free_rows)

  prove has_distinct_words(sold_out.map(dish => dish.entry)) by {
    crossing_keeps_distinct(@entries, sold_out, @version)
  }

  prove every entry in on_sale {
    every dish in sold_out { share_no_word(entry, dish.entry) }
  }

  arranged = arrange(on_sale, sold_out)
  proof heights_add_up(arranged, on_sale, sold_out)
  proof @wiped_only_for_room(arranged, sold_out, all_sold_out, free_rows, column)
  proof reordering_keeps_distinct(on_sale + sold_out.map(dish => dish.entry), arranged)
  proof @placed_is_under_own_heading(
    arranged,
    on_sale,
    sold_out,
    column,
    columns.of_lines(@lines).span(column, @lines.size).0,
  )
  arranged
}
