// What the steps do to each word on the board. Only claims use this.
import ./entry { WordId }
import ./marks { Mark }
import ./steps { Move, Step }

// A step's effect on one of its words.
pub spec type Action =
  | wipe(Mark)
  | uncross(Mark)
  | cross(Mark)
  | slide_off(Move)
  | slide(Move)
  | slide_on(Move)
  | write(Mark)

pub spec fn Action.id(self) -> WordId {
  match self {
    :wipe(mark) | :uncross(mark) | :cross(mark) | :write(mark) => mark.id
    :slide_off(move) | :slide(move) | :slide_on(move) => move.from.id
  }
}

pub spec fn actions_in(step: Step) -> [Action] {
  match step {
    :wipe(marks) => marks.map(mark => Action.wipe(mark))
    :uncross(marks) => marks.map(mark => Action.uncross(mark))
    :cross(marks) => marks.map(mark => Action.cross(mark))
    :slide_off(moves) => moves.map(move => Action.slide_off(move))
    :slide(moves) => moves.map(move => Action.slide(move))
    :slide_on(moves) => moves.map(move => Action.slide_on(move))
    :write(marks) => marks.map(mark => Action.write(mark))
  }
}

pub spec fn actions_of(steps: [Step]) -> [Action] { steps.flat_map(step => actions_in(step)) }

// A word is spoiled for good by an action that doesn't find it as it expects, or that takes it
// across the line between the columns.
pub spec type State = absent | shown(Mark) | aside(Mark) | spoiled

spec fn is_at(word: Mark, place: Mark) -> Bool {
  word.column == place.column and word.row == place.row and word.x == place.x
}

spec fn moved(word: Mark, place: Mark) -> Mark {
  Mark { ..word, column: place.column, row: place.row, x: place.x }
}

pub spec fn State.after(self, action: Action) -> State {
  match (self, action) {
    (:shown(word), :wipe(mark)) if word == mark => :absent
    (:shown(word), :uncross(mark)) if word == mark and word.is_crossed =>
      :shown(Mark { ..word, is_crossed: false })
    (:shown(word), :cross(mark)) if word == mark and not word.is_crossed =>
      :shown(Mark { ..word, is_crossed: true })
    (:shown(word), :slide_off(move)) if is_at(word, move.from) => :aside(word)
    (:shown(word), :slide(move)) if is_at(word, move.from) and move.to.column == word.column =>
      :shown(moved(word, move.to))
    (:aside(word), :slide_on(move)) => :shown(moved(word, move.to))
    (:absent, :write(mark)) => :shown(Mark { ..mark, is_crossed: false })
    else => :spoiled
  }
}

// What becomes of the word `id`, which starts as `state`.
pub spec fn play(state: State, id: WordId, actions: [Action]) -> State {
  last = actions.last() else return state
  so_far = play(state, id, actions[..actions.size - 1])
  if last.id() == id { so_far.after(last) } else { so_far }
}

pub spec fn state_on(board: [Mark], id: WordId) -> State {
  if board.first_where(mark => mark.id == id) is some(mark) { :shown(mark) } else { :absent }
}

// Playing the steps on `before` leaves exactly the words of `after`, in their places and with their
// crossings.
pub spec fn leads_to(before: [Mark], steps: [Step], after: [Mark]) -> Bool {
  opaque
  every id: WordId {
    play(state_on(before, id), id, actions_of(steps)) == state_on(after, id)
  }
}

pub proof fn play_in_turn(state: State, id: WordId, first: [Action], second: [Action]) {
  claim play(state, id, first + second) == play(play(state, id, first), id, second)
}

pub proof fn play_others(state: State, id: WordId, actions: [Action]) {
  claim if actions.all(action => action.id() != id) { play(state, id, actions) == state }
}

// If `next` has one action at most for each word, only this word's matters.
pub proof fn play_next(state: State, id: WordId, done: [Action], next: [Action]) {
  require next.all_distinct(action => action.id())
  claim if next.all(action => action.id() != id) {
    play(state, id, done + next) == play(state, id, done)
  }

  claim every action in next {
    if action.id() == id {
      play(state, id, done + next) == play(state, id, done).after(action)
    }
  }

  if next.size > 0 { play_next(state, id, done, next[..next.size - 1]) }
}

pub proof fn actions_of_rows(steps: [Step], rows: [List<Mark>], action: fn(Mark) -> Action) {
  require steps.size == rows.size
  require every i, step in steps { actions_in(step) == rows[i].map(action) }
  claim actions_of(steps) == rows.flat_map(row => row).map(action)
}
