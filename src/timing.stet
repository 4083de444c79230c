// Says when each step happens. Times count from when the picture is opened.
import ./marks { Mark }
import ./steps { Step }

pub data Cue { start: Duration, length: Duration, step: Step }

pub fn Cue.end(self) -> Duration { @start + @length }

// One change of the board. Nothing moves from `still_from` until `end`, so that it can be read.
pub data Scene { start: Duration, cues: List<Cue>, still_from: Duration, end: Duration }

// The hand has this long to reach each step, and to get out of the way after the last.
pub const rest = 200ms

// People read about 200 words a minute.
const time_to_read_a_word = 300ms

fn width_of(marks: [Mark]) -> Int { marks.sum(mark => mark.width) }

fn length_of(step: Step) -> Duration {
  match step {
    :wipe(marks) | :uncross(marks) => 400ms + 1ms * (width_of(marks) / 10)
    :cross(marks) => 200ms + 1ms * (width_of(marks) / 8)
    :slide_off(_) | :slide(_) | :slide_on(_) => 900ms
    :write(marks) => 100ms + 1ms * (width_of(marks) * 2 / 5)
  }
}

// How many words a step gives people to read.
fn news_in(step: Step) -> Int {
  match step {
    :write(marks) | :cross(marks) | :uncross(marks) => marks.size
    :slide_on(moves) => moves.size
    :wipe(_) | :slide_off(_) | :slide(_) => 0
  }
}

// The words that were written, crossed out, uncrossed or brought back in from the side.
spec fn words_to_read(steps: [Step]) -> Int {
  steps.sum(step => match step {
    :write(marks) => marks.size
    :cross(marks) => marks.size
    :uncross(marks) => marks.size
    :slide_on(moves) => moves.size
    else => 0
  })
}

// Plays the steps one at a time, and then pauses for `least_pause` and the time to read what
// changed.
pub fn schedule(steps: [Step], start: Duration, least_pause: Duration) -> Scene {
  claim result.start == start and result.cues.map(cue => cue.step) == steps
  claim every i in 1..result.cues.size { result.cues[i - 1].end() <= result.cues[i].start }
  claim every cue in result.cues { start <= cue.start and cue.end() <= result.still_from }
  claim result.end == result.still_from + (least_pause + 300ms * words_to_read(steps))

  var cues = List<Cue>(), now = start
  for step in steps {
    cue = Cue { start: now + rest, length: length_of(step), step }
    now = cue.end()
    cues.push(cue)
  }

  now += rest
  pause = least_pause + time_to_read_a_word * steps.sum(step => news_in(step))
  Scene { start, cues, still_from: now, end: now + pause }
}
