import ./menu

// When each change starts, in whole seconds, and how many words are there before the first.
fn starts(text: Str, opens_at: Str, least_pause: Duration = 3s) -> (List<Int>, Int) {
  shape = Shape { across: 16, down: 9 }
  film = make(menu.parse(text), Settings {
    shape,
    spare_rows: 2,
    least_pause,
    opens_at: clock.parse(opens_at),
  })

  (film.changes.map(change => change.scene.start.seconds()), film.opening.size)
}

const one_day = "@ 9:00\nTea 2\n@ 9:01\nJam 1\n@ 12:00\nPie 4"
const two_days = "@ 2027-01-07 9:00\nTea 2\n@ 2027-01-08 9:00\nJam 1"

test "in real time, each change waits for its time, and past ones are already made" {
  expect starts(one_day, "8:00") == ([3600, 3660, 14_400], 0)
  expect starts(one_day, "9:01") == ([0, 10_740], 2)
  expect starts(one_day, "13:00") == ([], 6)
}

test "a change that's due during a reading pause waits for it to end" {
  expect starts(one_day, "9:00", least_pause: 100s) == ([0, 101, 10_800], 0)
}

test "the opening time's date only counts if the menu has dates" {
  expect starts(one_day, "2027-01-07 11:00") == ([3600], 4)
  expect starts(two_days, "2027-01-07 8:00") == ([3600, 90_000], 0)
  expect starts(two_days, "2027-01-08 8:00") == ([3600], 2)
}
