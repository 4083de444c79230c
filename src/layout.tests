import ./menu { Line }
import ./notation { width_of }

test "the board holds every version, on a screen of any shape" (
  shape: Shape,
  spare_rows: u8,
  dishes: u8,
) {
  versions = menu.parse(
    "@ 9:00\nTea 2\n@ 10:00\n" + "A rather long name for a dish 12.50\n".repeat(dishes % 20)
  )
  layout = fit(versions, shape, spare_rows)
  for version in versions {
    expect version.lines.size + spare_rows <= layout.space.rows
    expect version.lines.all(line => width_of(line) <= layout.space.width)
  }

  expect layout.left > 0 and layout.left + layout.space.width < layout.width
  expect layout.top > 0 and layout.top + layout.space.rows * row_height < layout.height
  expect (layout.width * shape.down - layout.height * shape.across).abs()
    < max(shape.across, shape.down)
}

test "two columns fit on a screen of any shape, and a smaller board wouldn't hold them" (
  shape: Shape,
  spare_rows: u8,
  dishes: (u8, u8),
) {
  (on_left, on_right) = (Int(dishes.0) % 20, 1 + Int(dishes.1) % 20)
  long = menu.parse_line("Wensleydale and Worcestershire toastie")
  lines =
    List.filled(on_left, menu.parse_line("Tea")) + [menu.divider] + List.filled(on_right, long)
  version = Version { ..menu.parse("@ 9:00")[0], lines }
  layout = fit([version], shape, spare_rows, wrap: 22)

  rows = max(max(on_left, 2 * on_right) + spare_rows, 5)
  width = lettering.indent + width_of(menu.parse_line("Worcestershire toastie")) + spare_width
  expect layout.space.rows >= rows and layout.space.width >= width
  expect layout.space.rows <= rows + rows / 100 or layout.space.width <= width + width / 100

  right_margin = layout.width - layout.left_of(:right) - layout.space.width
  expect layout.left > 0 and 0 <= right_margin - layout.left <= 1
}

// Spellings of one name have the same number.
table Dish | text: Str                     | number: Int {
  tea      | "Tea"                         | 0
  steak    | "Steak and chips"             | 1
  shouted  | "STEAK and chips!"            | 1
  latte    | "Iced vanilla oat milk latte" | 2
}

table Amount | text: Str {
  small      | "£1"
  usual      | "£3.50"
  wide       | "£14.50"
  apart      | "1,200.00 €"
}

type Amounts = List<Amount> where it.size <= 3
type Dishes = List<(Dish, Amounts)> where it.size <= 3
type Menus = List<Dishes> where 1 <= it.size <= 4
type NarrowWrap = Int where 10 <= it <= 18

fn line_of(dish: Dish, amounts: Amounts) -> Line {
  menu.parse_line("{dish.text} {amounts.map(amount => amount.text).join(" ")}")
}

fn version_of(lines: [Line]) -> Version { Version { ..menu.parse("@ 9:00")[0], lines } }

type Prices = List<Amounts> where 2 <= it.size <= 5

test "an old price is never wiped for want of room" (
  dish: Dish,
  prices: Prices,
  shape: Shape,
  wrap: NarrowWrap?,
  is_divided: Bool,
) {
  start: List<Line> = if is_divided { [menu.divider] } else { [] }
  versions = prices.map(amounts => version_of(start + [line_of(dish, amounts)]))
  space = fit(versions, shape, 0, wrap).space
  var fitted = Board {}, roomy = Board {}
  for number, version in versions {
    fitted = fitted.after(version, number, space)
    roomy = roomy.after(version, number, Space { ..space, width: 1_000_000 })
    expect fitted == roomy
  }
}

test "the board is just wide enough for each dish with any other price of its name" (
  menus: Menus,
  wrap: NarrowWrap?,
) {
  source = Source { version: 0, line: 0 }
  listed = menus
    .flat_map(dishes => dishes)
    .map(((dish, amounts)) => (dish.number, Entry.fresh(line_of(dish, amounts), source, wrap)))

  var needed = 3000
  for (name, dish) in listed {
    needed = max(needed, dish.width() + 1000)
    for (other_name, other) in listed {
      if other_name == name and other.price != dish.price {
        needed = max(needed, Entry { ..dish, price: other.price + dish.price }.width())
      }
    }
  }

  // On so thin a screen, only the width matters. It grows in steps of 8.
  versions = menus.map(dishes => version_of(dishes.map(each => line_of(each.0, each.1))))
  expect fit(versions, Shape { across: 1, down: 10 }, 0, wrap).space.width == needed.round_up(8)
}
