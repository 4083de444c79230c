// Takes the board through every version of the menu.
import ./board { Board }
import ./clock { ClockTime }
import ./layout { Layout, Shape }
import ./menu { Version }
import ./steps
import ./timing { Scene }

pub data Settings { shape: Shape, spare_rows: Size, least_pause: Duration }

pub data Change { time: ClockTime, scene: Scene }

pub data Film { layout: Layout, changes: List<Change> }

pub fn make(versions: [Version], settings: Settings) -> Film {
  sizes = layout.fit(versions, settings.shape, settings.spare_rows)
  var board = Board {}, marks = List<layout.Mark>(), changes = List<Change>(), now = 0s
  for number, version in versions {
    board = board.changed_to(version.lines, number, sizes.space)
    next_marks = layout.place(board, sizes.space.width)
    scene = timing.schedule(steps.between(marks, next_marks), now, settings.least_pause)
    now = scene.end
    changes.push(Change { time: version.time, scene })
    marks = next_marks
  }

  Film { layout: sizes, changes }
}

fn seconds(time: Duration) -> Text { "{time.float_seconds().to_fixed(1)}s" }

// Lists every step in words, with the time at which it starts.
pub fn Film.plan(self) -> Text {
  var plan = ""
  for change in @changes {
    scene = change.scene
    plan.add("@ {change.time}\n")
    for cue in scene.cues {
      plan.add("{seconds(cue.start).pad_start(8)}  {cue.step.description()}\n")
    }

    pause = seconds(scene.end - scene.still_from)
    plan.add("{seconds(scene.still_from).pad_start(8)}  pause for {pause}\n")
  }

  plan
}
