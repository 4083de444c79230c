// Why the steps lead to the next board, for one word at a time.
part of steps

// Once it has its new crossing, the word gets to its new place.
spec fn arrives(move: Move, actions: [Action]) -> Bool {
  play(ready_to_slide(move), move.from.id, actions) == :shown(move.to)
}

spec fn ready_to_slide(move: Move) -> State {
  :shown(Mark { ..move.from, is_crossed: move.to.is_crossed })
}

spec fn slide_actions(passing: [Move], sliding: [Move], entering: [Move]) -> [Action] {
  passing.map(move => Action.slide_off(move))
    + sliding.map(move => Action.slide(move))
    + entering.map(move => Action.slide_on(move))
}

proof fn slides_arrive(move: Move, passing: [Move], sliding: [Move], entering: [Move]) {
  require is_same_word(move)
  require passing.all_distinct(each => each.from.id), sliding.all_distinct(each => each.from.id)
  require every each in passing + sliding { each.from.id != move.from.id or each == move }
  require entering.all_distinct(each => each.from.id)
  require entering.all(each => passing.has(each)), passing.all(each => entering.has(each))
  require passing.has(move) or move.from.column == move.to.column
  require not (passing.has(move) and sliding.has(move))
  require passing.has(move)
    or sliding.has(move)
    or (move.from.row, move.from.x) == (move.to.row, move.to.x)
  claim arrives(move, slide_actions(passing, sliding, entering))

  state = ready_to_slide(move)
  leaving = passing.map(each => Action.slide_off(each))
  moving = sliding.map(each => Action.slide(each))
  play_next(state, move.from.id, [], leaving)
  play_next(state, move.from.id, leaving, moving)
  play_next(state, move.from.id, leaving + moving, entering.map(each => Action.slide_on(each)))
}

// All that one change does, before it's divided into rows.
spec data Plan {
  wiped: List<Mark>,
  uncrossed: List<Mark>,
  crossed: List<Mark>,
  sliding: List<Action>,
  written: List<Mark>,
}

spec fn Plan.clearing(self) -> [Action] {
  @wiped.map(mark => Action.wipe(mark))
    + @uncrossed.map(mark => Action.uncross(mark))
    + @crossed.map(mark => Action.cross(mark))
}

spec fn Plan.actions(self) -> [Action] {
  @clearing() + @sliding + @written.map(mark => Action.write(mark))
}

proof fn word_arrives(id: WordId, before: [Mark], after: [Mark], kept: [Move], plan: Plan) {
  require can_follow(before, after), are_kept(kept, before, after)
  require are_missing(plan.wiped, after, before), are_missing(plan.written, before, after)
  require plan.uncrossed
    == kept.filter(move => move.from.is_crossed and not move.to.is_crossed).map(move => move.from)
  require plan.crossed
    == kept.filter(move => move.to.is_crossed and not move.from.is_crossed).map(move => move.from)
  require every action in plan.sliding { kept.any(move => move.from.id == action.id()) }
  require every move in kept { arrives(move, plan.sliding) }
  claim play(state_on(before, id), id, plan.actions()) == state_on(after, id)

  start = state_on(before, id)
  wiping = plan.wiped.map(mark => Action.wipe(mark))
  uncrossing = plan.uncrossed.map(mark => Action.uncross(mark))
  crossing = plan.crossed.map(mark => Action.cross(mark))
  prove are_distinct(plan.uncrossed) and are_distinct(plan.crossed)
  play_next(start, id, [], wiping)
  play_next(start, id, wiping, uncrossing)
  play_next(start, id, wiping + uncrossing, crossing)
  playing.play_in_turn(start, id, plan.clearing(), plan.sliding)
  play_next(start, id, plan.clearing() + plan.sliding, plan.written.map(mark => Action.write(mark)))

  cleared = play(start, id, plan.clearing())
  if kept.first_where(move => move.from.id == id) is some(move) {
    prove start == :shown(move.from) and state_on(after, id) == :shown(move.to)
    prove play(start, id, wiping) == start
    prove cleared == ready_to_slide(move)
    prove not has_word(plan.written, move.from)
  } else {
    prove every from in before { from.id != id or not has_word(after, from) }
    prove plan.uncrossed.all(mark => mark.id != id) and plan.crossed.all(mark => mark.id != id)
    if start is :shown(mark) { prove plan.wiped.has(mark) and wiping.has(Action.wipe(mark)) }
    prove play(start, id, wiping) == :absent
    prove cleared == :absent
    playing.play_others(cleared, id, plan.sliding)
  }
}
