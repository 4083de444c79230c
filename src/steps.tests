import ./board { Board, Space }
import ./menu

// The steps of the change to the last of the versions, whose lines are separated by commas.
fn last_change(versions: [Str], rows: Size = 9) -> Text {
  space = Space { rows, width: 9000, wrap: 16 }
  var before = Board {}, after = Board {}
  for version, text in versions {
    before = after
    after = before.changed_to(text.split(',').map(line => menu.parse_line(line)), version, space)
  }

  steps = between(layout.place(before, space.width), layout.place(after, space.width))
  steps.map(step => step.description()).join("; ")
}

test "the first version is written a row at a time, and the same again needs no steps" {
  expect last_change(["# Hot,Tea 2"]) == `write "Hot"; write "Tea 2"`
  expect last_change(["# Hot,Tea 2", "# Hot,Tea 2"]) == ""
}

test "an old price is crossed out and slides aside for the new one" {
  expect last_change(["Tea 2", "Tea 3"]) == `cross out "2"; slide "2"; write "3"`
}

test "a sold-out dish is crossed out once, and uncrossed if it comes back" {
  expect last_change(["Tea 2,Pie 4", "Tea 2"]) == `cross out "Pie 4"`
  expect last_change(["Tea 2,Pie 4", "Tea 2", "Tea 2"]) == ""
  expect last_change(["Tea 2,Pie 4", "Tea 2", "Tea 2,Pie 4"]) == `uncross "Pie 4"`
}

test "space is cleared before it's written in" {
  expect last_change(["A,B,C", "A,B", "D,A,B"], rows: 3) == `wipe "C"; slide "A", "B"; write "D"`
}

test "a moved dish goes around the others" {
  expect last_change(["A,B,C", "C,A,B"]) == `slide off "C"; slide "A", "B"; slide on "C"`
  expect last_change(["A,B,C", "C,B,A"]) == `slide off "A", "C"; slide on "A", "C"`
}

test "a wrapped dish is written, crossed out and slid a row at a time" {
  pie = "Ham and egg pie with peas 7"
  expect last_change([pie]) == `write "Ham and egg pie"; write "with peas 7"`
  expect last_change([pie, "Tea,{pie}"]) == `slide "Ham and egg pie", "with peas 7"; write "Tea"`
  expect last_change(["Tea,{pie}", "Tea"]) == `cross out "Ham and egg pie"; cross out "with peas 7"`
}

test "rows that part with words or gain them go around by the side" {
  expect last_change(["Ham and egg pie with peas 7", "Big ham and egg pie with peas 7"])
    == `wipe "Ham"; slide off "and egg pie", "with peas 7"; slide on "and egg", "pie with peas 7"; `
      + `write "Big ham"`
}

test "a dish that changes column slides off and on, even to the same row" {
  expect last_change(["A,|", "|,A"]) == `slide off "A"; slide on "A"`
  expect last_change(["A,B,|,C", "B,|,A,C"]) == `slide off "A"; slide "B", "C"; slide on "A"`
}

test "within each kind of step, the left column comes first" {
  expect last_change(["A,|,B"]) == `write "A"; write "B"`
  expect last_change(["A,B,|,C", "A,|"]) == `cross out "B"; cross out "C"`
  expect last_change(["A,|,B", "B,|,A"]) == `slide off "A", "B"; slide on "B", "A"`
}
