// The screen's proportions, as --shape gives them.

type Side = Int where 1 <= it <= 100_000

// No screen is thinner than this, and one that was would have millions of empty rows.
fn is_screen(across: Side, down: Side) -> Bool { across <= 10 * down and down <= 10 * across }

// Such as 16:9.
pub data Shape { across: Side, down: Side } where is_screen(across, down)

pub Shape is Shown {
  fn text(self) -> Text { "{@across}:{@down}" }
}

pub Shape is FromText {
  misfit = "must be like 16:9 or 1080:1920, and between 1:10 and 10:1"

  fn read(text: Str) -> Shape? {
    (first, some(second)) = text.cut(':') else return none
    across = try Side.of(try first.to_int())
    down = try Side.of(try second.to_int())
    if is_screen(across, down) { Shape { across, down } } else { none }
  }
}

expect Shape.read("16:9") == Shape { across: 16, down: 9 }
expect Shape.read(each("16", "0:9", "16:-9", "a:b", "1:100000", "11:1")) is none
