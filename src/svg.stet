// Draws a film as an animated SVG. Each word is one group, which holds all that ever happens to it.
import vectors { vec2 }
import ./entry { WordId }
import ./film { Film }
import ./font { Point }
import ./hand { Gesture, TimedStroke }
import ./layout { Layout }
import ./lettering { row_height }
import ./marks { Mark }
import ./plate
import ./scenery { Ink }
import ./tags
import ./timing { Cue }
import ./tools { Track }

// A stroke is one dash, which starts this far along its path and is pulled into view. It's over 1
// so that the dash's round end is hidden too.
const undrawn = 1.1

const crossed_opacity = 0.6

// A word's group so far, without its end tag. Its latest strike is kept apart until it's certain
// that nothing more happens to that.
data Group { content: Text, strike: Text? = none }

type Canvas { layout: Layout, groups: Map<WordId, Group> = Map(), chalk: Track, eraser: Track }

fn Canvas.corner_of(self, mark: Mark) -> Point {
  vec2(F64(@layout.left_of(mark.column) + mark.x), F64(@layout.top + mark.row * row_height))
}

// Where a word waits, out of sight, while its row goes around others. It never crosses the divider.
fn Canvas.beside(self, mark: Mark) -> Point {
  distance = F64(@layout.width - @layout.left)
  is_on_left = @layout.is_divided and mark.column == :left
  @corner_of(mark) + vec2(if is_on_left { -distance } else { distance }, 0.0)
}

fn Canvas.group(self, mark: Mark) -> edit Group {
  @groups.get(mark.id) else panic("a word is written before anything else happens to it")
}

fn ink_of(mark: Mark) -> Ink {
  if mark.kind == :heading { :heading } else if mark.id.is_price { :price } else { :dish }
}

// The start of a path that draws itself.
fn drawn(stroke: TimedStroke, attributes: Str) -> Text {
  dash = "pathLength=\"1\" stroke-dasharray=\"1 2\" stroke-dashoffset=\"{undrawn}\""
  "<path{attributes} {dash} d=\"{tags.path_data(stroke.points)}\">\n"
    + tags.animate("stroke-dashoffset", undrawn, 0.0, stroke.start, stroke.end)
}

fn Canvas.start_of_group(self, mark: Mark, attributes: Str) -> Text {
  place = "translate({tags.pair(@corner_of(mark))})"
  "<g class=\"{ink_of(mark).name}\" transform=\"{place}\" {attributes}>\n"
    + tags.description(mark.text)
}

// Adds a word that's there from the start.
fn Canvas.show(edit self, mark: Mark) {
  opacity = if mark.is_crossed { crossed_opacity } else { 1.0 }
  var group = Group { content: @start_of_group(mark, "stroke-opacity=\"{opacity}\"") }
  outline = hand.writing(mark).map(stroke => tags.path_data(stroke)).join(" ")
  group.content.add("<path d=\"{outline}\"/>\n")
  if mark.is_crossed {
    group.strike = "<path class=\"strike\" d=\"{tags.path_data(hand.strike(mark))}\">\n"
  }

  @groups[mark.id] = group
}

fn Canvas.write(edit self, gesture: Gesture) {
  @chalk.follow(gesture, @corner_of(gesture.mark))
  var content = @start_of_group(gesture.mark, "display=\"none\"") + tags.show_at(gesture.start())
  for stroke in gesture.strokes { content.add(drawn(stroke, "") + "</path>\n") }
  @groups[gesture.mark.id] = Group { content }
}

fn Canvas.wipe(edit self, gesture: Gesture) {
  @eraser.follow(gesture, @corner_of(gesture.mark))
  edit group = @group(gesture.mark)
  group.content.add(tags.animate("opacity", 1.0, 0.0, gesture.start(), gesture.end()))
  group.content.add(tags.hide_at(gesture.end()))
}

fn Canvas.cross(edit self, gesture: Gesture) {
  @chalk.follow(gesture, @corner_of(gesture.mark))
  edit group = @group(gesture.mark)
  group.strike = drawn(gesture.strokes[0], " class=\"strike\"")
  group.content.add(
    tags.animate("stroke-opacity", 1.0, crossed_opacity, gesture.start(), gesture.end())
  )
}

fn Canvas.uncross(edit self, gesture: Gesture) {
  @eraser.follow(gesture, @corner_of(gesture.mark))
  edit group = @group(gesture.mark)
  strike = group.strike.take() else panic("only a crossed-out word is uncrossed")
  group.content.add(
    strike + tags.animate("opacity", 1.0, 0.0, gesture.start(), gesture.end()) + "</path>\n"
  )
  group.content.add(
    tags.animate("stroke-opacity", crossed_opacity, 1.0, gesture.start(), gesture.end())
  )
}

// Every slide has the same easing, so that words that slide together stay apart all the way.
fn Canvas.slide(edit self, mark: Mark, from: Point, to: Point, cue: Cue) {
  route = "from=\"{tags.pair(from)}\" to=\"{tags.pair(to)}\""
  easing = `calcMode="spline" keyTimes="0;1" keySplines=".45 0 .25 1"`
  timing = tags.during(cue.start, cue.end())
  @group(mark).content.add(
    "<animateTransform attributeName=\"transform\" type=\"translate\" {route} {easing} {timing}/>\n"
  )
}

fn Canvas.play(edit self, cue: Cue) {
  match cue.step {
    :wipe(marks) => for gesture in hand.gestures(marks, cue, mark => [hand.scrub(mark)]) {
      @wipe(gesture)
    }
    :uncross(marks) => for gesture in hand.gestures(marks, cue, mark => [hand.scrub(mark)]) {
      @uncross(gesture)
    }
    :cross(marks) => for gesture in hand.gestures(marks, cue, mark => [hand.strike(mark)]) {
      @cross(gesture)
    }
    :write(marks) => for gesture in hand.gestures(marks, cue, mark => hand.writing(mark)) {
      @write(gesture)
    }
    :slide_off(moves) => for move in moves {
      @slide(move.from, @corner_of(move.from), @beside(move.from), cue)
    }
    :slide(moves) => for move in moves {
      @slide(move.from, @corner_of(move.from), @corner_of(move.to), cue)
    }
    :slide_on(moves) => for move in moves {
      @slide(move.from, @beside(move.to), @corner_of(move.to), cue)
    }
  }
}

fn Canvas.words(self) -> Text {
  var svg = "<g id=\"words\" fill=\"none\" stroke-linecap=\"round\" stroke-linejoin=\"round\">\n"
  for _, group in @groups {
    svg.add(group.content)
    if group.strike is some(strike) { svg.add(strike + "</path>\n") }
    svg.add("</g>\n")
  }

  svg + "</g>\n"
}

pub fn draw(film: Film) -> Text {
  layout = film.layout
  var canvas = Canvas { layout, chalk: Track(:chalk), eraser: Track(:eraser) }
  for mark in film.opening { canvas.show(mark) }
  for change in film.changes {
    for cue in change.scene.cues { canvas.play(cue) }
  }

  clock = if film.is_preview { plate.draw(film.changes, layout) } else { "" }
  in_hand = canvas.eraser.draw(layout) + canvas.chalk.draw(layout)

  // The inner <svg> hides what's beside the board, even in a window that's wider than the picture.
  """
    <svg xmlns="http://www.w3.org/2000/svg" viewBox="0 0 {layout.width} {layout.height}" style="background: #1a130d">
    {scenery.definitions()}<svg width="{layout.width}" height="{layout.height}">
    {scenery.slate(layout)}{scenery.divider(layout)}{canvas.words()}{scenery.frame(layout)}{clock}{in_hand}</svg>
    </svg>

    """
}
