// Headings that go, and come back.
import server/scenarios
import ./tool { plan_of, with_tool }

test "a heading that goes is crossed out with its dish" with scenarios {
  input = "@ 8:00\n# Iced\nLatte £4\n# Hot\nLatte £3\n@ 15:00\n# Iced\nLatte £4"
  plan = """
    @ 15:00
        0.2s  cross out "Hot"
        0.7s  cross out "Latte £3"
        1.3s  pause for 3.9s

    """
  with_tool(() => { expect plan_of(input, "--from 15:00") == plan })
}

test "a crossed-out section stays above the heading that takes its place" with scenarios {
  input = "@ 8:00\n# Breakfast\nPorridge £4\n# Drinks\nTea £2\n"
    + "@ 15:00\n# Lunch\nSoup £5\n# Drinks\nTea £2"
  plan = """
    @ 15:00
        0.2s  cross out "Breakfast"
        0.9s  cross out "Porridge £4"
        1.5s  slide "Drinks", "Tea £2"
        2.6s  write "Lunch"
        3.4s  write "Soup £5"
        4.2s  pause for 4.8s

    """
  with_tool(() => { expect plan_of(input, "--from 15:00") == plan })
}

test "a crossed-out section goes below a dish that's still on sale" with scenarios {
  input =
    "@ 8:00\n# Drinks\nTea £2\n# Iced\nLatte £4\nMocha £5\n@ 15:00\n# Drinks\nTea £2\nMocha £5"
  plan = """
    @ 15:00
        0.2s  cross out "Iced"
        0.7s  cross out "Latte £4"
        1.3s  slide off "Mocha £5"
        2.4s  slide "Iced", "Latte £4"
        3.5s  slide on "Mocha £5"
        4.6s  pause for 4.5s

    """
  with_tool(() => { expect plan_of(input, "--from 15:00") == plan })
}

test "a heading that comes back is uncrossed" with scenarios {
  input = "@ 8:00\n# Iced\nLatte £4\n# Hot\nLatte £3\n"
    + "@ 12:00\n# Iced\nLatte £4\n"
    + "@ 15:00\n# Iced\nLatte £4\n# Hot\nLatte £3"
  plan = """
    @ 15:00
        0.2s  uncross "Hot"
        0.9s  uncross "Latte £3"
        1.6s  pause for 3.9s

    """
  with_tool(() => { expect plan_of(input, "--from 15:00") == plan })
}

test "a full board wipes a crossed-out heading with its last dish" with scenarios {
  input = "@ 8:00\n# Hot\nTea £2\nChai £3\n# Iced\nLatte £4\n"
    + "@ 12:00\n# Hot\nTea £2\nChai £3\n"
    + "@ 15:00\n# Hot\nTea £2\nChai £3\nMocha £5"
  plan = """
    @ 15:00
        0.2s  wipe "Iced"
        0.9s  wipe "Latte £4"
        1.6s  write "Mocha £5"
        2.5s  pause for 3.6s

    """
  with_tool(() => { expect plan_of(input, "--from 15:00 --spare 0") == plan })
}
