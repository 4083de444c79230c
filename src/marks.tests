import ./board { Space }
import ./lettering

test "a heading is centered, a dish is on the left and its price on the right" {
  lines = menu.parse("@ 9:00\n# Hot\n\nMint tea 2")[0].lines
  marks = place(Board {}.changed_to(lines, 0, Space { rows: 3, width: 5000 }), 5000)
  [heading, mint, tea, price] = marks else panic("there are four words")
  expect heading.row == 0 and heading.x == (5000 - heading.width) / 2
  expect mint.row == 2 and mint.x == 0 and tea.x == mint.width
  expect price.row == 2 and price.x + price.width == 5000
}

test "a dish's later rows are indented, and its price is on the last" {
  lines = menu.parse("@ 9:00\nPeppermint tea 2\nBun")[0].lines
  marks = place(Board {}.changed_to(lines, 0, Space { rows: 3, width: 5000, wrap: 10 }), 5000)
  expect marks.map(mark => (mark.row, mark.x))
    == [(0, 0), (1, lettering.indent), (1, 5000 - marks[2].width), (2, 0)]
}
