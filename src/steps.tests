import ./board { Board, Space }
import ./notation { parse_lines }

// The steps of the change to the last of the versions. One that starts with "clean:" is clean.
fn last_change(versions: [Str], rows: Size = 9) -> Text {
  space = Space { rows, width: 9000, wrap: 16 }
  var before = Board {}, after = Board {}
  for version, text in versions {
    before = after
    lines = parse_lines(text.trim_prefix("clean:"))
    after = if text.starts_with("clean:") {
      before.cleaned_to(lines, version, space)
    } else {
      before.changed_to(lines, version, space)
    }
  }

  steps = between(marks.place(before, space.width), marks.place(after, space.width))
  steps.map(step => step.description()).join("; ")
}

test "the first version is written a row at a time, and the same again needs no steps" {
  expect last_change(["# Hot,Tea 2"]) == `write "Hot"; write "Tea 2"`
  expect last_change(["# Hot,Tea 2", "# Hot,Tea 2"]) == ""
}

test "an old price is crossed out and slides aside for the new one" {
  expect last_change(["Tea 2", "Tea 3"]) == `cross out "2"; slide "2"; write "3"`
}

test "a sold-out dish is crossed out once, and uncrossed if it comes back" {
  expect last_change(["Tea 2,Pie 4", "Tea 2"]) == `cross out "Pie 4"`
  expect last_change(["Tea 2,Pie 4", "Tea 2", "Tea 2"]) == ""
  expect last_change(["Tea 2,Pie 4", "Tea 2", "Tea 2,Pie 4"]) == `uncross "Pie 4"`
}

test "space is cleared before it's written in" {
  expect last_change(["A,B,C", "A,B", "D,A,B"], rows: 3) == `wipe "C"; slide "A", "B"; write "D"`
}

test "a moved dish goes around the others" {
  expect last_change(["A,B,C", "C,A,B"]) == `slide off "C"; slide "A", "B"; slide on "C"`
  expect last_change(["A,B,C", "C,B,A"]) == `slide off "A", "C"; slide on "A", "C"`
}

test "a wrapped dish is written, crossed out and slid a row at a time" {
  pie = "Ham and egg pie with peas 7"
  expect last_change([pie]) == `write "Ham and egg pie"; write "with peas 7"`
  expect last_change([pie, "Tea,{pie}"]) == `slide "Ham and egg pie", "with peas 7"; write "Tea"`
  expect last_change(["Tea,{pie}", "Tea"]) == `cross out "Ham and egg pie"; cross out "with peas 7"`
}

test "rows that part with words or gain them go around by the side" {
  expect last_change(["Ham and egg pie with peas 7", "Big ham and egg pie with peas 7"])
    == `wipe "Ham"; slide off "and egg pie", "with peas 7"; slide on "and egg", "pie with peas 7"; `
      + `write "Big ham"`
}

test "a dish that changes column slides off and on, even to the same row" {
  expect last_change(["A,|", "|,A"]) == `slide off "A"; slide on "A"`
  expect last_change(["A,B,|,C", "B,|,A,C"]) == `slide off "A"; slide "B", "C"; slide on "A"`
}

test "within each kind of step, the left column comes first" {
  expect last_change(["A,|,B"]) == `write "A"; write "B"`
  expect last_change(["A,B,|,C", "A,|"]) == `cross out "B"; cross out "C"`
  expect last_change(["A,|,B", "B,|,A"]) == `slide off "A", "B"; slide on "B", "A"`
}

test "a clean version wipes what has gone, in both columns, and crosses nothing out" {
  expect last_change(["# X,A,B,|,C", "|,C", "clean:D,|"])
    == `wipe "X"; wipe "A"; wipe "B"; wipe "C"; write "D"`
}

test "a clean version leaves an unchanged dish, wherever that goes" {
  expect last_change(["Tea 2", "clean:Tea 2"]) == ""
  expect last_change(["Pie 4,Tea 2", "clean:Tea 2,Bun"])
    == `wipe "Pie 4"; slide "Tea 2"; write "Bun"`
  expect last_change(["Tea 2,|", "clean:|,Tea 2"]) == `slide off "Tea 2"; slide on "Tea 2"`
}

test "a clean version wipes the old price and the dropped words of a dish that stays" {
  expect last_change(["Big ham pie 4", "ham pie 5", "clean:ham pie 5"])
    == `wipe "Big 4"; slide "ham pie"`
}

test "a clean version leaves a repriced dish its name, and writes its whole price" {
  expect last_change(["Tea 2", "clean:Tea 3"]) == `wipe "2"; write "3"`
  expect last_change(["Tea 2", "Tea 3", "clean:Tea 2"]) == `wipe "2 3"; write "2"`
  expect last_change(["Tea £2 £3", "clean:Tea £1 £3"]) == `wipe "£2 £3"; write "£1 £3"`
}

test "a clean version keeps an unchanged heading, even if all its dishes go" {
  expect last_change(["# Hot,Tea 2", "clean:# Hot,Tea 2"]) == ""
  expect last_change(["# Hot,Tea 2", "clean:# Hot,Pie 4"]) == `wipe "Tea 2"; write "Pie 4"`
}

test "a clean version writes afresh a line that's reworded or was crossed out" {
  expect last_change(["# Hot,Tea 2", "clean:# Hot tea,Tea 2"]) == `wipe "Hot"; write "Hot tea"`
  expect last_change(["# Hot,Tea 2", "", "clean:# Hot"]) == `wipe "Hot"; wipe "Tea 2"; write "Hot"`
  expect last_change(["Ham egg pie", "clean:Big egg pie"])
    == `wipe "Ham egg pie"; write "Big egg pie"`
  expect last_change(["Tea 2,Pie 4", "Tea 2", "clean:Tea 2,Pie 4"]) == `wipe "Pie 4"; write "Pie 4"`
}

test "a clean version tells namesakes apart by their headings, and ignores sold-out ones" {
  expect last_change(["# X,Tea 3,# Y,Tea 4", "clean:# X,Tea 4,# Y,Tea 5"])
    == `wipe "3"; wipe "4"; write "4"; write "5"`
  expect last_change(["# X,Tea 3,# Y,Tea 4", "# X,Tea 3", "clean:# Y,Tea 3"])
    == `wipe "X"; wipe "Y"; wipe "Tea 4"; write "Y"`
}

test "later versions go on from the clean board" {
  expect last_change(["A,B", "A", "clean:A", "A,B"]) == `write "B"`
  expect last_change(["A", "clean:A,B", "B"]) == `cross out "A"`
}
