import ./menu { Line }

fn line_width(line: Line) -> Int { Row.fresh(line, Source { version: 0, line: 0 }).width() }

test "the board holds every version, on a screen of any shape" (
  shape: Shape,
  spare_rows: u8,
  dishes: u8,
) {
  versions = menu.parse(
    "@ 9:00\nTea 2\n@ 10:00\n" + "A rather long name for a dish 12.50\n".repeat(dishes % 20)
  )
  layout = fit(versions, shape, spare_rows)
  for version in versions {
    expect version.lines.size + spare_rows <= layout.space.rows
    expect version.lines.all(line => line_width(line) <= layout.space.width)
  }

  expect layout.left > 0 and layout.left + layout.space.width < layout.width
  expect layout.top > 0 and layout.top + layout.space.rows * row_height < layout.height
  expect (layout.width * shape.down - layout.height * shape.across).abs()
    < max(shape.across, shape.down)
}

test "a heading is centered, a dish is on the left and its price on the right" {
  lines = menu.parse("@ 9:00\n# Hot\n\nMint tea 2")[0].lines
  marks = place(Board {}.changed_to(lines, 0, Space { rows: 3, width: 5000 }), 5000)
  [heading, mint, tea, price] = marks else panic("there are four words")
  expect heading.row == 0 and heading.x == (5000 - heading.width) / 2
  expect mint.row == 2 and mint.x == 0 and tea.x == mint.width
  expect price.row == 2 and price.x + price.width == 5000
}

test "a dish's later rows are indented, and its price is on the last" {
  lines = menu.parse("@ 9:00\nPeppermint tea 2\nBun")[0].lines
  marks = place(Board {}.changed_to(lines, 0, Space { rows: 3, width: 5000, wrap: 10 }), 5000)
  expect marks.map(mark => (mark.row, mark.x))
    == [(0, 0), (1, lettering.indent), (1, 5000 - marks[2].width), (2, 0)]
}

test "two columns fit on a screen of any shape, and a smaller board wouldn't hold them" (
  shape: Shape,
  spare_rows: u8,
  dishes: (u8, u8),
) {
  (on_left, on_right) = (Int(dishes.0) % 20, 1 + Int(dishes.1) % 20)
  long = menu.parse_line("Wensleydale and Worcestershire toastie")
  lines =
    List.filled(on_left, menu.parse_line("Tea")) + [menu.divider] + List.filled(on_right, long)
  version = Version { ..menu.parse("@ 9:00")[0], lines }
  layout = fit([version], shape, spare_rows, wrap: 22)

  rows = max(max(on_left, 2 * on_right) + spare_rows, 5)
  width = lettering.indent + line_width(menu.parse_line("Worcestershire toastie")) + spare_width
  expect layout.space.rows >= rows and layout.space.width >= width
  expect layout.space.rows <= rows + rows / 100 or layout.space.width <= width + width / 100

  right_margin = layout.width - layout.left_of(:right) - layout.space.width
  expect layout.left > 0 and 0 <= right_margin - layout.left <= 1
}

expect Shape.read("16:9") == Shape { across: 16, down: 9 }
expect Shape.read(each("16", "0:9", "16:-9", "a:b", "1:100000", "11:1")) is none
