// The parts of the picture that don't move: the slate, its frame, the divider and the grain of the
// chalk.
import random
import ./layout { Layout, column_gap }
import ./lettering { row_height }

const slate_color = "#25332e"

pub table Ink | color: Str | thickness: Int {
  heading     | "#f8dc7c"  | 28
  dish        | "#f6f4ea"  | 24
  price       | "#a9dfea"  | 24
  strike      | "#f58f86"  | 22
}

// Strokes are painted with a speckled tile, which costs a small screen much less than a filter.
fn grain() -> Text {
  var rng = random.new(1), specks = ""
  for _ in 0..260 {
    specks.add("M{rng.below(240)} {rng.below(240)}l{rng.below(7)} {rng.below(5)}")
  }

  "<path id=\"grain\" d=\"{specks}\" stroke=\"{slate_color}\" stroke-width=\"5\" stroke-opacity=\".55\" stroke-linecap=\"round\"/>\n"
}

pub fn definitions() -> Text {
  var patterns = "", styles = ""
  for ink in Ink.all {
    patterns.add("""
      <pattern id="{ink.name}" width="240" height="240" patternUnits="userSpaceOnUse">
      <rect width="240" height="240" fill="{ink.color}"/><use href="#grain"/>
      </pattern>

      """)
    styles.add(".{ink.name} \{ stroke: url(#{ink.name}); stroke-width: {ink.thickness} }\n")
  }

  """
    <style>
    {styles}.strike \{ stroke-opacity: 1 }
    </style>
    <defs>
    {grain()}{patterns}<radialGradient id="dust">
    <stop stop-color="#fff" stop-opacity=".03"/><stop offset="1" stop-color="#fff" stop-opacity="0"/>
    </radialGradient>
    </defs>

    """
}

// The slate has clouds of old chalk, and faint rules that lead the eye from a dish to its price.
pub fn slate(layout: Layout) -> Text {
  var svg = "<rect width=\"{layout.width}\" height=\"{layout.height}\" fill=\"{slate_color}\"/>\n"
  var rng = random.new(2)
  for _ in 0..22 {
    radius = layout.width / 12 + rng.below(layout.width / 6)
    place = "translate({rng.below(layout.width)} {rng.below(layout.height)}) rotate({rng.between(-30, 30)})"
    svg.add(
      "<ellipse rx=\"{radius}\" ry=\"{radius / 3}\" transform=\"{place}\" fill=\"url(#dust)\"/>\n"
    )
  }

  var rules = ""
  for row in 0..layout.space.rows {
    line = "{layout.top + row * row_height + 345}h{layout.space.width}"
    rules.add("M{layout.left} {line}")
    if layout.is_divided { rules.add("M{layout.left_of(:right)} {line}") }
  }

  svg
    + "<path d=\"{rules}\" stroke=\"#fff\" stroke-opacity=\".16\" stroke-width=\"8\" stroke-dasharray=\"14 46\"/>\n"
}

// The chalk line between two columns.
pub fn divider(layout: Layout) -> Text {
  if not layout.is_divided { return "" }
  x = layout.left_of(:right) - column_gap / 2
  line = "M{x} {layout.top} {x} {layout.top + layout.space.rows * row_height}"
  "<path id=\"divider\" class=\"{Ink.dish.name}\" d=\"{line}\" stroke-linecap=\"round\"/>\n"
}

pub fn frame_thickness(layout: Layout) -> Int { min(layout.width, layout.height) / 22 }

fn border(layout: Layout, inset: Int, thickness: Int, paint: Str) -> Text {
  middle = inset + thickness / 2
  size = "width=\"{layout.width - 2 * middle}\" height=\"{layout.height - 2 * middle}\""
  "<rect x=\"{middle}\" y=\"{middle}\" {size} fill=\"none\" stroke=\"{paint}\" stroke-width=\"{thickness}\"/>\n"
}

pub fn frame(layout: Layout) -> Text {
  wood = frame_thickness(layout)
  var svg = border(layout, 0, wood + wood / 4, "#00000030") + border(layout, 0, wood, "#96643a")
  for percent in [14, 31, 42, 66] {
    svg.add(border(layout, wood * percent / 100, wood / 24, "#5d391a40"))
  }

  svg.add(border(layout, wood - wood / 7, wood / 7, "#6d4523"))

  // The joints at the corners.
  right = layout.width
  bottom = layout.height
  joints = "M0 0l{wood} {wood}M{right} 0l-{wood} {wood}M0 {bottom}l{wood} -{wood}M{right} {bottom}l-{wood} -{wood}"
  svg + "<path d=\"{joints}\" stroke=\"#4c2e14\" stroke-width=\"{wood / 24}\"/>\n"
}
