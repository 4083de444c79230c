// Takes the board through every version of the menu.
part proofs/film

import ./board { Board, Space, are_wrapped, has_distinct_words, is_new_or_kept, is_written_before }
import ./clock { ClockTime }
import ./entry { Entry }
import ./layout { Layout }
import ./marks { Mark, are_marks_of, place }
import ./menu { Version }
import ./playing { leads_to }
import ./shape { Shape }
import ./steps
import ./timing { Scene }
import ./wrapping { Wrap }

pub data Settings {
  shape: Shape,
  spare_rows: Size,
  wrap: Wrap? = none,
  least_pause: Duration,
  opens_at: ClockTime? = none,  // If this is given, each change waits for its own time.
}

pub data Change { time: ClockTime, scene: Scene }

// The board as it stands between two changes.
pub spec data Still { board: Board, marks: List<Mark> }

pub data Film {
  layout: Layout,
  opening: List<Mark>,  // what's on the board already when the picture is opened
  changes: List<Change>,
  is_preview: Bool,
  // The empty board, and then one for each version.
  stills: ProofOnly<List<Still>> = proof_only([Still { board: Board {}, marks: [] }]),
}

// Whether `after` is `before` changed to this version, so that all that `place` claims is true of
// it, and all that `changed_to` does, or `cleaned_to` if the version is clean.
spec fn follows(before: Still, after: Still, version: Version, number: Size, space: Space) -> Bool {
  opaque
  has_distinct_words(before.board.entries)
    and is_written_before(before.board.entries, number)
    and before.board.after(version, number, space) returns _
    and after.board == before.board.after(version, number, space)
    and after.board.entries.all(entry => entry.kind != :divider or entry.words().is_empty())
    and place(after.board, space.width) returns _
    and after.marks == place(after.board, space.width)
}

// Whether the scene is the steps from one still to the other, as `between` and `schedule` have
// them.
spec fn is_scene_of(scene: Scene, before: Still, after: Still, least_pause: Duration) -> Bool {
  opaque
  steps.can_follow(before.marks, after.marks)
    and steps.between(before.marks, after.marks) returns _
    and timing.schedule(
      steps.between(before.marks, after.marks),
      scene.start,
      least_pause,
    ) returns _
    and scene == timing.schedule(steps.between(before.marks, after.marks), scene.start, least_pause)
}

// How many minutes after the picture is opened a version is due. In a preview, they all are at
// once.
spec fn minutes_until(version: Version, first: Version, settings: Settings) -> Int {
  opens_at = settings.opens_at else return 0
  date = if first.time.date is none { none } else { opens_at.date else first.time.date }
  version.time.minutes() - ClockTime { ..opens_at, date }.minutes()
}

// How long after the picture is opened a version is due. It's negative if that time has passed.
fn due_after(opens_at: ClockTime, version: ClockTime, first_version: ClockTime) -> Duration {
  opened = if first_version.date is none {
    ClockTime { ..opens_at, date: none }
  } else {
    opens_at.on_day_of(first_version)
  }

  version.since(opened) else panic("either every version has a date, or none has")
}

// The version is all that there is on the board, and no word is crossed out.
spec fn Still.shows_only(self, version: Version) -> Bool {
  opaque
  board.show_only(@board.entries, version.lines) and @marks.all(mark => not mark.is_crossed)
}

// The board starts empty, and goes through every version in turn.
spec fn Film.goes_through(self, versions: [Version]) -> Bool {
  @stills.size == versions.size + 1
    and @stills[0].board.entries.is_empty()
    and @stills[0].marks.is_empty()
    and every number, version in versions {
      follows(@stills[number], @stills[number + 1], version, number, @layout.space)
        and @stills[number + 1].board.reading() == version.lines
        and are_wrapped(@stills[number + 1].board.entries, @layout.space.wrap)
        and (not version.is_clean or @stills[number + 1].shows_only(version))
    }
}

// The picture opens on one of the stills, and each change leads on to the next, up to the last.
spec fn Film.plays_stills(self, least_pause: Duration) -> Bool {
  first = @stills.size - 1 - @changes.size
  first >= 0 and @opening == @stills[first].marks and every at, change in @changes {
    before = @stills[first + at]
    after = @stills[first + at + 1]
    is_scene_of(change.scene, before, after, least_pause)
      and leads_to(before.marks, change.scene.cues.map(cue => cue.step), after.marks)
  }
}

spec fn end_of(changes: [Change]) -> Duration { changes.last()?.scene.end else 0s }

// Each version whose time hasn't passed has a change, which starts at that time, or when the pause
// before it ends.
spec fn Film.is_on_time(self, versions: [Version], settings: Settings) -> Bool {
  past = versions.size - @changes.size
  past >= 0
    and (every number, version in versions {
      (number < past) == (minutes_until(version, versions[0], settings) < 0)
    })
    and every at, change in @changes {
      due = 60_000_000 * minutes_until(versions[past + at], versions[0], settings)
      change.time == versions[past + at].time
        and change.scene.start.micros() == max(due, end_of(@changes[..at]).micros())
    }
}

// Either the picture is told the day on which it's opened, or there's only one day that it could
// be.
spec fn is_day_known(opens_at: ClockTime, versions: [Version]) -> Bool {
  opens_at.date is not none
    or every version in versions { versions.all(other => other.time.date == version.time.date) }
}

pub fn make(versions: [Version], settings: Settings) -> Film {
  proved require menu.are_in_order(versions)
  proved require if settings.opens_at is some(opens_at) { is_day_known(opens_at, versions) }
  claim result.goes_through(versions) and result.layout.space.wrap == settings.wrap
  claim result.plays_stills(settings.least_pause)
  claim result.is_on_time(versions, settings)

  sizes = layout.fit(versions, settings.shape, settings.spare_rows, settings.wrap)
  var film = Film { layout: sizes, opening: [], changes: [], is_preview: settings.opens_at is none }
  var board = Board {}, marks = List<Mark>(), free_at = 0s
  for number, version in versions {
    // No id is used twice or belongs to a later version, which `after` and `between` rely on.
    invariant has_distinct_words(board.entries) and is_written_before(board.entries, number)

    invariant film.layout == sizes and free_at == end_of(film.changes)
    invariant film.stills.size == number + 1 and film.stills[number] == Still { board, marks }
    invariant film.goes_through(versions[..number])
    invariant film.plays_stills(settings.least_pause)  // The changes so far lead to this board.
    invariant film.is_on_time(versions[..number], settings)

    spec entries_before = board.entries
    board = board.after(version, number, sizes.space)
    next_marks = place(board, sizes.space.width)
    proof marks_can_follow(marks, entries_before, next_marks, board.entries, number)
    film.stills = proof_only(film.stills + [Still { board, marks: next_marks }])
    due = settings.opens_at.map(time => due_after(time, version.time, versions[0].time)) else 0s
    prove due.micros() == 60_000_000 * minutes_until(version, versions[0], settings)
    if due < 0s {
      prove film.changes.is_empty()
      film.opening = next_marks
    } else {
      scene =
        timing.schedule(steps.between(marks, next_marks), max(due, free_at), settings.least_pause)
      prove is_scene_of(scene, film.stills[number], film.stills[number + 1], settings.least_pause)
      free_at = scene.end
      film.changes.push(Change { time: version.time, scene })
    }

    marks = next_marks
  }

  film
}

fn seconds(time: Duration) -> Text { "{time.float_seconds().to_fixed(1)}s" }

// Lists every step in words, with the time at which it starts.
pub fn Film.plan(self) -> Text {
  var plan = ""
  for change in @changes {
    scene = change.scene
    plan.add("@ {change.time}\n")
    for cue in scene.cues {
      plan.add("{seconds(cue.start).pad_start(8)}  {cue.step.description()}\n")
    }

    pause = seconds(scene.end - scene.still_from)
    plan.add("{seconds(scene.still_from).pad_start(8)}  pause for {pause}\n")
  }

  plan
}
