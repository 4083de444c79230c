// The stick of chalk and the eraser, which follow the hand and wait below the picture between jobs.
import vectors { vec2 }
import ./font { Point }
import ./hand { Gesture }
import ./layout { Layout }
import ./tags
import ./timing { rest }

// Each is drawn with the part that touches the board at the origin.
pub table Tool | drawing: Str {
  chalk        | chalk_drawing
  eraser       | eraser_drawing
}

const chalk_drawing = """
  <path d="M20 20L250 470" stroke="#000" stroke-opacity=".25" stroke-width="74" stroke-linecap="round"/>
  <g transform="rotate(48)">
  <path d="M0 -14L34 -38H470q16 38 0 76H34L0 14Z" fill="#fbfaf3"/><path d="M0 14L34 38H470l6 -24Z" fill="#cfcdc0"/>
  </g>
  """

const eraser_drawing = """
  <g transform="rotate(8)">
  <rect x="-100" y="-180" width="260" height="440" rx="36" fill-opacity=".25"/>
  <rect x="-130" y="-220" width="260" height="440" rx="30" fill="#9aa0a2"/>
  <rect x="-108" y="-202" width="216" height="404" rx="26" fill="#c08a50"/>
  <path d="M-56 -150v300M0 -160v320M56 -150v300" stroke="#9a6734" stroke-width="12" stroke-linecap="round"/>
  </g>
  """

// How far below the picture a tool waits.
const out_of_sight = 400

data Waypoint { time: Duration, point: Point }

// A tool's trips to the board. A trip lasts for as long as one step after another needs the tool.
pub type Track { tool: Tool, trips: List<List<Waypoint>> = [] }

pub fn Track.new(tool: Tool) -> Track { Track { tool } }

// Strokes are so quick that their ends and middles are enough for the eye.
pub fn Track.follow(edit self, gesture: Gesture, corner: Point) {
  previous = @trips.last()?.last()
  if not (previous is some(last) and gesture.start() - last.time <= 2 * rest) { @trips.push([]) }

  edit trip = @trips[@trips.size - 1]
  for stroke in gesture.strokes {
    last = stroke.points.size - 1
    for i in 0..=last {
      if @tool == :eraser or i == 0 or i == last / 2 or i == last {
        time = stroke.start + (stroke.end - stroke.start) * i / last
        trip.push(Waypoint { time, point: corner + stroke.points[i] })
      }
    }
  }
}

fn motion(trip: [Waypoint], layout: Layout) -> Text {
  first = trip[0]
  last = trip[trip.size - 1]
  below = F64(layout.height + out_of_sight)
  arrival = Waypoint { time: first.time - rest, point: vec2(first.point.x, below) }
  departure = Waypoint { time: last.time + rest, point: vec2(last.point.x, below) }
  stops: List<Waypoint> = [arrival] + trip + [departure]

  length = (departure.time - arrival.time).float_seconds()
  times = stops.map(stop => ((stop.time - arrival.time).float_seconds() / length).to_fixed(5))
  points = stops.map(stop => tags.pair(stop.point))
  route = "values=\"{points.join(";")}\" keyTimes=\"{times.join(";")}\""
  timing = tags.during(arrival.time, departure.time)
  "<animateTransform attributeName=\"transform\" type=\"translate\" {route} {timing}/>\n"
}

pub fn Track.draw(self, layout: Layout) -> Text {
  motions = @trips.map(trip => motion(trip, layout)).join("")
  "<g id=\"{@tool.name}\" transform=\"translate(0 {layout.height + out_of_sight})\">\n{@tool.drawing}\n{motions}</g>\n"
}
