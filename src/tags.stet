// Small pieces of SVG. `Html` takes no values in an animation's attributes, so these are plain
// text. The menu's own words only get in through `description`, which escapes them.
import markup
import ./font { Point }

fn whole(number: F64) -> Int { number.round().to_int() else panic("a coordinate is finite") }

pub fn pair(point: Point) -> Text { "{whole(point.x)} {whole(point.y)}" }

pub fn path_data(stroke: [Point]) -> Text { "M" + stroke.map(point => pair(point)).join(" ") }

pub fn description(text: Str) -> Text {
  tag: Html = "<desc>{text}</desc>"
  tag.xml() + "\n"
}

// The attributes of an animation that runs between two times, and then holds its last value.
pub fn during(start: Duration, end: Duration) -> Text {
  "begin=\"{start.ms()}ms\" dur=\"{(end - start).ms()}ms\" fill=\"freeze\""
}

pub fn animate(attribute: Str, from: F64, to: F64, start: Duration, end: Duration) -> Text {
  "<animate attributeName=\"{attribute}\" from=\"{from}\" to=\"{to}\" {during(start, end)}/>\n"
}

pub fn show_at(time: Duration) -> Text {
  "<set attributeName=\"display\" to=\"inline\" begin=\"{time.ms()}ms\"/>\n"
}

pub fn hide_at(time: Duration) -> Text {
  "<set attributeName=\"display\" to=\"none\" begin=\"{time.ms()}ms\"/>\n"
}

expect description("<b>&") == "<desc>&lt;b&gt;&amp;</desc>\n"
