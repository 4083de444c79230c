// Works out the erasing, sliding and writing that turn one board into the next, and their order.
part proofs/steps

import ./columns { Column }
import ./entry { WordId }
import ./marks { Mark }
import ./playing { Action, State, actions_of, actions_of_rows, leads_to, play, play_next, state_on }

pub data Move { from: Mark, to: Mark }

// The marks of one step are all in the same row. The moves of one step all happen at once.
pub type Step =
  | wipe(List<Mark>)
  | uncross(List<Mark>)
  | cross(List<Mark>)
  | slide_off(List<Move>)  // out at the side of the board, to get past other rows or the divider
  | slide(List<Move>)
  | slide_on(List<Move>)  // back from the side, into its new row
  | write(List<Mark>)

// Clearing is 0, sliding is 1 and writing is 2.
spec fn stage(step: Step) -> Int {
  match step {
    :wipe(_) | :uncross(_) | :cross(_) => 0
    :slide_off(_) | :slide(_) | :slide_on(_) => 1
    :write(_) => 2
  }
}

spec fn has_word(marks: [Mark], word: Mark) -> Bool {
  any mark in marks { mark.id == word.id }
}

pub spec fn are_distinct(marks: [Mark]) -> Bool { marks.all_distinct(mark => mark.id) }

// Only a word's place and its crossing can change.
spec fn is_same_word(move: Move) -> Bool {
  Mark {
    ..move.from,
    column: move.to.column,
    row: move.to.row,
    x: move.to.x,
    is_crossed: move.to.is_crossed,
  } == move.to
}

// Whether steps could turn one board into the other. No word is written with a line through it.
pub spec fn can_follow(before: [Mark], after: [Mark]) -> Bool {
  are_distinct(before) and are_distinct(after) and every to in after {
    (has_word(before, to) or not to.is_crossed)
      and every from in before { from.id != to.id or is_same_word(Move { from, to }) }
  }
}

spec fn are_missing(missing: [Mark], others: [Mark], marks: [Mark]) -> Bool {
  missing.all(mark => marks.has(mark) and not has_word(others, mark))
    and marks.all(mark => has_word(others, mark) or missing.has(mark))
    and (are_distinct(missing) or not are_distinct(marks))
}

// The marks whose words aren't among `others`.
fn missing_from(others: [Mark], marks: [Mark]) -> List<Mark> {
  claim are_missing(result, others, marks)

  ids = Set.of(others.map(mark => mark.id))
  marks.filter(mark => not ids.has(mark.id))
}

spec fn are_kept(kept: [Move], before: [Mark], after: [Mark]) -> Bool {
  kept.all_distinct(move => move.from.id)
    and kept.all(
      move => before.has(move.from) and after.has(move.to) and move.from.id == move.to.id
    )
    and every from in before {
      every to in after { from.id != to.id or kept.has(Move { from, to }) }
    }
}

// The words that are on both boards, whether or not they move.
fn kept_words(before: [Mark], after: [Mark]) -> List<Move> {
  proved require are_distinct(before) and are_distinct(after)
  claim are_kept(result, before, after)

  places = Map.of(after, mark => (mark.id, mark))
  before.filter_map(from => places.get(from.id).map(to => Move { from, to }))
}

// The moves of the rows that stay whole: the words that are kept neither part nor join others. A
// word that went to another row by itself would slide through its neighbors.
fn in_whole_rows(kept: [Move]) -> List<Move> {
  var rows = kept.map(move => (move.from.slot(), move.to.slot()))
  rows.dedup()

  var leaving = Map<(Column, Size), Int>(), arriving = Map<(Column, Size), Int>()
  for (from, to) in rows {
    leaving.increment(from)
    arriving.increment(to)
  }

  kept.filter(move => leaving.get(move.from.slot()) == 1 and arriving.get(move.to.slot()) == 1)
}

// The most rows that can slide up or down without passing each other, by their old positions. Of
// choices that are equally large, it takes the one in which most rows don't move at all.
fn rows_in_order(kept: [Move]) -> Set<Size> {
  var rows = kept.map(move => (move.from.row, move.to.row))
  rows.dedup()

  // For each row, the score of the best run that ends with it, and the row before it in that run.
  var scores = List<Int>(), previous = List<Size?>()
  for at, (from, to) in rows {
    var best: Size? = none, best_score = 0
    for earlier in 0..at {
      if rows[earlier].1 < to and scores[earlier] > best_score {
        best = earlier
        best_score = scores[earlier]
      }
    }

    scores.push(best_score + rows.size + (if from == to { 1 } else { 0 }))
    previous.push(best)
  }

  var chosen = Set<Size>(), next = scores.find_max_by(score => score)
  while next is some(at) {
    _ = chosen.add(rows[at].0)
    next = previous[at]
  }

  chosen
}

// The rows that can get to their new places without leaving the board, by their old places.
fn rows_that_stay_on(kept: [Move]) -> Set<(Column, Size)> {
  whole = in_whole_rows(kept)
  var slots = Set<(Column, Size)>()
  for column in Column.all {
    within = whole.filter(move => move.from.column == column and move.to.column == column)
    for row in rows_in_order(within) { _ = slots.add((column, row)) }
  }

  slots
}

fn goes_around(move: Move, staying_on: Set<(Column, Size)>) -> Bool {
  move.from.column != move.to.column or not staying_on.has(move.from.slot())
}

fn by_row(marks: [Mark]) -> List<List<Mark>> {
  claim result.flat_map(row => row) == marks

  // This follows from the claim above, but `between`'s proof needs it spelled out.
  claim every row in result {
    every mark in row { marks.has(mark) }
  }

  marks.chunks_by(mark => mark.slot()).map(row => copy row)
}

// Words that slide together keep their order, so they can't meet. A row that has to pass others,
// changes column or is wrapped anew leaves the board while they slide.
fn slides(kept: [Move]) -> List<Step> {
  proved require kept.all_distinct(move => move.from.id) and kept.all(move => is_same_word(move))
  claim every step in result { stage(step) == 1 }
  claim every action in actions_of(result) { kept.any(move => move.from.id == action.id()) }
  claim every move in kept { arrives(move, actions_of(result)) }

  staying_on = rows_that_stay_on(kept)
  passing = kept.filter(move => goes_around(move, staying_on))
  entering = passing.sorted_by(move => move.to.column == :right)
  sliding = kept.filter(move => {
    not goes_around(move, staying_on) and (move.from.row, move.from.x) != (move.to.row, move.to.x)
  })

  spec actions = slide_actions(passing, sliding, entering)
  prove passing.all_distinct(move => move.from.id) and sliding.all_distinct(move => move.from.id)
  prove entering.all_distinct(move => move.from.id)
  prove every move in kept { arrives(move, actions) } by {
    slides_arrive(move, passing, sliding, entering)
  }

  var steps = List<Step>()
  if not passing.is_empty() { steps.push(:slide_off(passing)) }
  if not sliding.is_empty() { steps.push(:slide(sliding)) }
  if not passing.is_empty() { steps.push(:slide_on(entering)) }
  prove actions_of(steps) == actions
  steps
}

pub fn between(before: [Mark], after: [Mark]) -> List<Step> {
  proved require can_follow(before, after)
  claim leads_to(before, result, after)

  // Space is cleared first: all the wiping comes before any sliding, and the writing comes last.
  claim every j in 0..result.size {
    every i in 0..j { stage(result[i]) <= stage(result[j]) }
  }

  // A word that's on both boards is neither wiped nor written.
  claim every step in result {
    match step {
      :wipe(marks) => every mark in marks { not has_word(after, mark) }
      :write(marks) => every mark in marks { not has_word(before, mark) }
      else => true
    }
  }

  // Nothing is crossed out on the way to a board that has no crossed-out word.
  claim if after.all(mark => not mark.is_crossed) { result.all(step => step is not :cross(_)) }

  kept = kept_words(before, after)
  wiped = missing_from(after, before)
  uncrossed =
    kept.filter(move => move.from.is_crossed and not move.to.is_crossed).map(move => move.from)
  crossed =
    kept.filter(move => move.to.is_crossed and not move.from.is_crossed).map(move => move.from)
  written = missing_from(before, after)

  prove if after.all(mark => not mark.is_crossed) { crossed.is_empty() }

  wiping = by_row(wiped).map(row => Step.wipe(row))
  uncrossing = by_row(uncrossed).map(row => Step.uncross(row))
  crossing = by_row(crossed).map(row => Step.cross(row))
  sliding = slides(kept)
  writing = by_row(written).map(row => Step.write(row))

  prove if crossed.is_empty() { crossing.is_empty() }
  proof actions_of_rows(wiping, by_row(wiped), mark => Action.wipe(mark))
  proof actions_of_rows(uncrossing, by_row(uncrossed), mark => Action.uncross(mark))
  proof actions_of_rows(crossing, by_row(crossed), mark => Action.cross(mark))
  proof actions_of_rows(writing, by_row(written), mark => Action.write(mark))
  spec plan = Plan { wiped, uncrossed, crossed, sliding: actions_of(sliding), written }
  prove actions_of(wiping + uncrossing + crossing + sliding + writing) == plan.actions()
  prove every id: WordId {
    play(state_on(before, id), id, plan.actions()) == state_on(after, id)
  } by {
    word_arrives(id, before, after, kept, plan)
  }

  wiping + uncrossing + crossing + sliding + writing
}

fn quoted(marks: [Mark]) -> Text { "\"{marks.map(mark => mark.text).join(" ")}\"" }

fn quoted_rows(marks: [Mark]) -> Text { by_row(marks).map(row => quoted(row)).join(", ") }

pub fn Step.description(self) -> Text {
  match self {
    :wipe(marks) => "wipe {quoted(marks)}"
    :uncross(marks) => "uncross {quoted(marks)}"
    :cross(marks) => "cross out {quoted(marks)}"
    :slide_off(moves) => "slide off {quoted_rows(moves.map(move => move.from))}"
    :slide(moves) => "slide {quoted_rows(moves.map(move => move.from))}"
    :slide_on(moves) => "slide on {quoted_rows(moves.map(move => move.to))}"
    :write(marks) => "write {quoted(marks)}"
  }
}
