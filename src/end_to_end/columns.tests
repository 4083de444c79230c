// Boards of two columns.
import server/scenarios { run_command }
import ./tool { boards_of, plan_of, refusal, with_tool }

test "two columns are printed one after the other, with their wrapped dishes" with scenarios {
  input = "@ 8:00\n# Lunch\nRoast tomato soup with sourdough bread £6.20\nBacon bap £4.80\n\n|\n\n# Coffee\nLatte £3.20\n\nTea £2\n"
    + "@ 12:00\n# Lunch\nBacon bap £4.80\n|\n# Coffee\nLatte £2.50\n\nTea £2\n"
  boards = """
    @ 08:00
    # Lunch
    Roast tomato soup
      with sourdough
      bread £6.20
    Bacon bap £4.80
    |
    # Coffee
    Latte £3.20

    Tea £2
    @ 12:00
    # Lunch
    ~Roast~ ~tomato~ ~soup~
      ~with~ ~sourdough~
      ~bread~ ~£6.20~
    Bacon bap £4.80
    |
    # Coffee
    Latte ~£3.20~ £2.50

    Tea £2

    """
  with_tool(() => { expect boards_of(input, "--wrap 17") == boards })
}

test "a column may be empty, and a version without a | is all on the left" with scenarios {
  input =
    "@ 8:00\n# Food\nPie £5\n|\nTea £2\n" + "@ 9:00\n|\nTea £2\n" + "@ 10:00\n# Food\nPie £5\n"
  boards = """
    @ 08:00
    # Food
    Pie £5
    |
    Tea £2
    @ 09:00
    # ~Food~
    ~Pie~ ~£5~
    |
    Tea £2
    @ 10:00
    # Food
    Pie £5
    |
    ~Tea~ ~£2~

    """
  with_tool(() => { expect boards_of(input) == boards })
}

test "a sold-out dish follows its heading to the other column, unless that's crossed out"
    with scenarios {
  input = "@ 8:00\n# Breakfast\nPorridge £4\n|\n# Cakes\nBrownie £3\nScone £2\n# Coffee\nLatte £3\n"
    + "@ 12:00\n# Cakes\nScone £2\n|\n# Coffee\nLatte £3\n"
    + "@ 15:00\n# Cakes\nScone £2\n"
  boards = """
    @ 08:00
    # Breakfast
    Porridge £4
    |
    # Cakes
    Brownie £3
    Scone £2
    # Coffee
    Latte £3
    @ 12:00
    # ~Breakfast~
    ~Porridge~ ~£4~
    # Cakes
    ~Brownie~ ~£3~
    Scone £2
    |
    # Coffee
    Latte £3
    @ 15:00
    # ~Breakfast~
    ~Porridge~ ~£4~
    # Cakes
    ~Brownie~ ~£3~
    Scone £2
    |
    # ~Coffee~
    ~Latte~ ~£3~

    """
  with_tool(() => { expect boards_of(input) == boards })
}

test "a full column wipes a wrapped dish whole, and leaves the other column alone" with scenarios {
  input = "@ 8:00\nBeans on rye toast £5\nBap £4\nPie £6\n|\nTea £2\nLatte £3\n"
    + "@ 9:00\nBeans on rye toast £5\nBap £4\nPie £6\n|\nLatte £3\n"
    + "@ 10:00\nBap £4\nPie £6\n|\nLatte £3\n"
    + "@ 11:00\nBap £4\nSoup £5\nWrap £6\n|\nLatte £3\n"
  boards = """
    @ 08:00
    Beans on rye
      toast £5
    Bap £4
    Pie £6
    |
    Tea £2
    Latte £3
    @ 09:00
    Beans on rye
      toast £5
    Bap £4
    Pie £6
    |
    ~Tea~ ~£2~
    Latte £3
    @ 10:00
    ~Beans~ ~on~ ~rye~
      ~toast~ ~£5~
    Bap £4
    Pie £6
    |
    ~Tea~ ~£2~
    Latte £3
    @ 11:00
    Bap £4
    ~Pie~ ~£6~
    Soup £5
    Wrap £6
    |
    ~Tea~ ~£2~
    Latte £3

    """
  with_tool(() => {
    expect boards_of(input, "--wrap 12 --spare 0 --shape 10:1") == boards
  })
}

test "the plan takes a dish to the other column, and writes a row at a time" with scenarios {
  input = "@ 8:00\nSoup £4\nScone £2\nPie £5\n|\nTea £2\n"
    + "@ 9:00\nSoup £4\nPie £5\nBap £4\n|\nHot chocolate with cream £4\nTea £2\nScone £2\n"
  plan = """
    @ 09:00
        0.2s  slide off "Scone £2"
        1.3s  slide "Pie £5", "Tea £2"
        2.4s  slide on "Scone £2"
        3.5s  write "Bap £4"
        4.3s  write "Hot chocolate"
        5.4s  write "with cream £4"
        6.6s  pause for 5.7s

    """
  with_tool(() => { expect plan_of(input, "--wrap 13 --from 09:00") == plan })
}

test "a second | in a version is refused" with scenarios {
  input = "@ 8:00\nPie £5\n|\nTea £2\n@ 9:00\nPie £5\n|\nTea £2\n|\nScone £2\n"
  message = "line 9: a version can only have one |, since the board has two columns at most"
  with_tool(() => { expect run_command("", input) == refusal(1, message) })
}
