// Takes the board through every version of the menu.
import ./board { Board, has_distinct_words, is_new_or_kept, is_written_before }
import ./clock { ClockTime }
import ./layout { Layout, Mark, Shape, are_marks_of }
import ./menu { Version }
import ./row { Row }
import ./steps
import ./timing { Scene }

pub data Settings {
  shape: Shape,
  spare_rows: Size,
  least_pause: Duration,
  opens_at: ClockTime? = none,  // If this is given, each change waits for its own time.
}

pub data Change { time: ClockTime, scene: Scene }

// `opening` is what's on the board already when the picture is opened.
pub data Film { layout: Layout, opening: List<Mark>, changes: List<Change>, is_preview: Bool }

// How long after the picture is opened a version is due. It's negative if that time has passed.
fn due_after(opens_at: ClockTime, version: ClockTime, first_version: ClockTime) -> Duration {
  opened = if first_version.date is none {
    ClockTime { ..opens_at, date: none }
  } else {
    opens_at.on_day_of(first_version)
  }

  version.since(opened) else panic("either every version has a date, or none has")
}

proof fn marks_can_follow(
  marks: [Mark],
  rows: [Row],
  next_marks: [Mark],
  next_rows: [Row],
  version: Int,
) {
  require are_marks_of(marks, rows), are_marks_of(next_marks, next_rows)
  require has_distinct_words(rows),
    is_written_before(rows, version),
    is_new_or_kept(next_rows, rows, version)
  claim steps.can_follow(marks, next_marks)
}

pub fn make(versions: [Version], settings: Settings) -> Film {
  sizes = layout.fit(versions, settings.shape, settings.spare_rows)
  var film = Film { layout: sizes, opening: [], changes: [], is_preview: settings.opens_at is none }
  var board = Board {}, marks = List<Mark>(), free_at = 0s
  for number, version in versions {
    invariant has_distinct_words(board.rows) and is_written_before(board.rows, number)
    invariant are_marks_of(marks, board.rows)

    spec rows_before = board.rows
    board = board.changed_to(version.lines, number, sizes.space)
    next_marks = layout.place(board, sizes.space.width)
    proof marks_can_follow(marks, rows_before, next_marks, board.rows, number)
    due = settings.opens_at.map(time => due_after(time, version.time, versions[0].time)) else 0s
    if due < 0s {
      film.opening = next_marks
    } else {
      scene =
        timing.schedule(steps.between(marks, next_marks), max(due, free_at), settings.least_pause)
      free_at = scene.end
      film.changes.push(Change { time: version.time, scene })
    }

    marks = next_marks
  }

  film
}

fn seconds(time: Duration) -> Text { "{time.float_seconds().to_fixed(1)}s" }

// Lists every step in words, with the time at which it starts.
pub fn Film.plan(self) -> Text {
  var plan = ""
  for change in @changes {
    scene = change.scene
    plan.add("@ {change.time}\n")
    for cue in scene.cues {
      plan.add("{seconds(cue.start).pad_start(8)}  {cue.step.description()}\n")
    }

    pause = seconds(scene.end - scene.still_from)
    plan.add("{seconds(scene.still_from).pad_start(8)}  pause for {pause}\n")
  }

  plan
}
