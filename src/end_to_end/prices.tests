// Which words are a price, and what happens when it changes.
import server/scenarios
import ./tool { boards_of, plan_of, with_tool }

// A menu whose versions are an hour apart, from 0:00. Each also has a long line, which leaves room
// for old prices.
fn hourly(versions: [Str]) -> Text {
  var input = ""
  for hour, lines in versions {
    input.add("@ {hour}:00\n{lines}\nEggs on sourdough toast with chilli £6.80\n")
  }

  input
}

test "prices side by side are replaced, and the dish's name stays" with scenarios {
  input = hourly(["Latte £3.00 £3.50", "Latte £2.40 £2.90"])
  plan = """
    @ 01:00
        0.2s  cross out "£3.00 £3.50"
        0.8s  slide "£3.00 £3.50"
        1.9s  write "£2.40 £2.90"
        3.0s  pause for 4.2s

    """
  with_tool(() => { expect plan_of(input, "--from 1:00") == plan })
}

test "a price that stays beside a new one is kept" with scenarios {
  input = hourly(["Latte £3.00 £3.50", "Latte £2.40 £3.50"])
  plan = """
    @ 01:00
        0.2s  cross out "£3.00"
        0.7s  slide "£3.00"
        1.8s  write "£2.40"
        2.5s  pause for 3.6s

    """
  with_tool(() => { expect plan_of(input, "--from 1:00") == plan })
}

test "a dish can have three prices" with scenarios {
  input = hourly(["Mocha 3,20 3,70 4,00", "Mocha 2,70 3,10 3,50"])
  plan = """
    @ 01:00
        0.2s  cross out "3,20 3,70 4,00"
        0.9s  slide "3,20 3,70 4,00"
        2.0s  write "2,70 3,10 3,50"
        3.1s  pause for 4.8s

    """
  with_tool(() => { expect plan_of(input, "--from 1:00") == plan })
}

test "prices side by side can be in pence or in whole pounds" with scenarios {
  input = hourly(["Tea 80p 95p\nChai £3 £4", "Tea 60p 75p\nChai £1 £2"])
  plan = """
    @ 01:00
        0.2s  cross out "80p 95p"
        0.8s  cross out "£3 £4"
        1.3s  slide "80p 95p", "£3 £4"
        2.4s  write "60p 75p"
        3.2s  write "£1 £2"
        3.9s  pause for 5.4s

    """
  with_tool(() => { expect plan_of(input, "--from 1:00") == plan })
}

test "a second price is written beside the first" with scenarios {
  input = hourly(["Tea £2.00", "Tea £2.00 £2.50"])
  plan = """
    @ 01:00
        0.2s  slide "£2.00"
        1.3s  write "£2.50"
        2.0s  pause for 3.3s

    """
  with_tool(() => { expect plan_of(input, "--from 1:00") == plan })
}

test "a sold-out dish comes back with two new prices" with scenarios {
  input = hourly(["Latte £3.00 £3.50", "", "Latte £2.40 £2.90"])
  plan = """
    @ 02:00
        0.2s  uncross "Latte"
        0.9s  slide "£3.00 £3.50"
        2.0s  write "£2.40 £2.90"
        3.0s  pause for 3.9s

    """
  with_tool(() => { expect plan_of(input, "--from 2:00") == plan })
}

test "an old price stays until the next change, and is uncrossed if it comes back" with scenarios {
  input = "@ 9:00\nBun £3.60\nScone £3\n"
    + "@ 12:00\nBun £2.50\nScone £2\n"
    + "@ 13:00\nBun £2.50\nScone £2\n"
    + "@ 15:00\nBun £3.60\nScone £1\n"
  boards = """
    @ 09:00
    Bun £3.60
    Scone £3
    @ 12:00
    Bun ~£3.60~ £2.50
    Scone ~£3~ £2
    @ 13:00
    Bun ~£3.60~ £2.50
    Scone ~£3~ £2
    @ 15:00
    Bun £3.60 ~£2.50~
    Scone ~£2~ £1

    """
  with_tool(() => { expect boards_of(input) == boards })
}

test "a bare number before the price is part of the name" with scenarios {
  input = hourly(["Combo 2 6.50", "Combo 3 6.50"])
  plan = """
    @ 01:00
        0.2s  cross out "Combo 2 6.50"
        0.9s  slide "Eggs on sourdough toast with chilli £6.80"
        2.0s  write "Combo 3 6.50"
        3.1s  pause for 4.8s

    """
  with_tool(() => { expect plan_of(input, "--from 1:00") == plan })
}

test "a dish's number stays in its name before a lone currency sign or dots" with scenarios {
  input = "@ 9:00\nMenu 1 € 9,50\nMenu 2 € 12,50\nCombo 1 ... £6\nCombo 2 ... £7\nLatte 3 € 4 €\nMocha € 3 € 4\n"
    + "@ 10:00\nMenu 2 € 11,50\nCombo 2 ... £5\nLatte 2 € 5 €\nMocha € 2 € 5\n"
  boards = """
    @ 09:00
    Menu 1 € 9,50
    Menu 2 € 12,50
    Combo 1 ... £6
    Combo 2 ... £7
    Latte 3 € 4 €
    Mocha € 3 € 4
    @ 10:00
    ~Menu~ ~1~ ~€~ ~9,50~
    Menu 2 € ~12,50~ 11,50
    ~Combo~ ~1~ ~...~ ~£6~
    Combo 2 ... ~£7~ £5
    Latte ~3~ 2 € ~4~ 5 €
    Mocha € ~3~ 2 € ~4~ 5

    """
  with_tool(() => { expect boards_of(input) == boards })
}

test "a numbered dish with a lone currency sign slides to another heading" with scenarios {
  input = "@ 9:00\n# Lunch\nMenu 1 € 9,50\n"
    + "@ 15:00\n# Lunch\nMenu 2 € 12,50\n# Offers\nMenu 1 € 9,50\n"
  plan = """
    @ 15:00
        0.2s  slide "Menu 1 € 9,50"
        1.3s  write "Menu 2 € 12,50"
        2.5s  write "Offers"
        3.4s  pause for 4.5s

    """
  with_tool(() => { expect plan_of(input, "--from 15:00") == plan })
}

test "the longest row has room for a wide old price" with scenarios {
  input = "@ 9:00\nSteak and chips £14.50\n@ 10:00\nSteak and chips £12.50\n"
  boards = """
    @ 09:00
    Steak and chips £14.50
    @ 10:00
    Steak and chips ~£14.50~ £12.50

    """
  with_tool(() => { expect boards_of(input) == boards })
}

test "a wrapped dish's last row has room for two old prices" with scenarios {
  input = "@ 9:00\nBap £4\n|\nIced vanilla oat milk latte £3.00 £3.50\n"
    + "@ 10:00\nBap £4\n|\nIced vanilla oat milk latte £2.40 £2.90\n"
  boards = """
    @ 09:00
    Bap £4
    |
    Iced vanilla
      oat milk latte £3.00 £3.50
    @ 10:00
    Bap £4
    |
    Iced vanilla
      oat milk latte ~£3.00~ ~£3.50~ £2.40 £2.90

    """
  with_tool(() => { expect boards_of(input, "--wrap 14") == boards })
}
