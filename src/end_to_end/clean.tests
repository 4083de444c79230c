// Versions that start the board afresh.
import server/scenarios { run_command }
import ./tool { boards_of, plan_of, refusal, two_versions, with_tool }

test "lunch starts on a clean board, and then sells out as usual" with scenarios {
  input = "@ 7:30\n# Breakfast\nPorridge £4.50\nBacon bap £4.80\nEggs on toast £5\n"
    + "@ 9:00\n# Breakfast\nPorridge £3.90\nEggs on toast £5\n"
    + "@ 11:30 clean\n# Lunch\nLeek soup £6\nQuiche £7\n"
    + "@ 13:00\n# Lunch\nQuiche £6.50\n"
  boards = """
    @ 07:30
    # Breakfast
    Porridge £4.50
    Bacon bap £4.80
    Eggs on toast £5
    @ 09:00
    # Breakfast
    Porridge ~£4.50~ £3.90
    ~Bacon~ ~bap~ ~£4.80~
    Eggs on toast £5
    @ 11:30
    # Lunch
    Leek soup £6
    Quiche £7
    @ 13:00
    # Lunch
    ~Leek~ ~soup~ ~£6~
    Quiche ~£7~ £6.50

    """
  with_tool(() => { expect boards_of(input, "--spare 6") == boards })
}

test "a clean version wipes before it writes, and crosses nothing out" with scenarios {
  input = "@ 7:30\n# Breakfast\nPorridge £4.50\nBacon bap £4.80\nEggs on toast £5\n"
    + "@ 9:00\n# Breakfast\nPorridge £3.90\nEggs on toast £5\n"
    + "@ 11:30 clean\n# Lunch\nLeek soup £6\nQuiche £7\n"
  plan = """
    @ 11:30
        0.2s  wipe "Breakfast"
        1.0s  wipe "Porridge £4.50 £3.90"
        1.9s  wipe "Bacon bap £4.80"
        2.8s  wipe "Eggs on toast £5"
        3.6s  write "Lunch"
        4.4s  write "Leek soup £6"
        5.5s  write "Quiche £7"
        6.5s  pause for 4.8s

    """
  with_tool(() => { expect plan_of(input, "--from 11:30 --spare 6") == plan })
}

test "an unchanged heading stays at a clean version, and slides to its place" with scenarios {
  input = "@ 9:00\n# Morning specials\nPorridge £4\nBacon bap £5\n# Coffee\nLatte £3\n"
    + "@ 15:00 clean\n# Lunch specials\nQuiche £7\n# Coffee\nLatte £3\n"
  plan = """
    @ 15:00
        0.2s  wipe "Morning specials"
        1.1s  wipe "Porridge £4"
        1.9s  wipe "Bacon bap £5"
        2.7s  slide "Coffee", "Latte £3"
        3.8s  write "Lunch specials"
        5.2s  write "Quiche £7"
        6.1s  pause for 4.2s

    """
  with_tool(() => { expect plan_of(input, "--from 15:00") == plan })
}

test "a clean version writes the whole of a changed price, and a dish that comes back"
    with scenarios {
  input = "@ 9:00\nLatte £3.00 £3.50\nBrownie £3\n"
    + "@ 12:00\nLatte £3.00 £3.50\n"
    + "@ 15:00 clean\nLatte £2.40 £3.50\nBrownie £3\n"
  plan = """
    @ 15:00
        0.2s  wipe "£3.00 £3.50"
        1.0s  wipe "Brownie £3"
        1.8s  write "£2.40 £3.50"
        2.8s  write "Brownie £3"
        3.8s  pause for 4.2s

    """
  with_tool(() => { expect plan_of(input, "--from 15:00") == plan })
}

test "a new day starts clean in both columns" with scenarios {
  input = "@ 2027-01-07 07:30 clean\n# Breakfast\nPorridge with honey £4.50\n|\n# Cakes\nBrownie £3\nFlapjack £2\n"
    + "@ 11:30\n# Lunch\nLeek soup £6\n|\n# Cakes\nFlapjack £2\n"
    + "@ 2027-01-08 07:30 clean\n# Brunch\nEggs on sourdough toast £7\n"
  boards = """
    @ 2027-01-07 07:30
    # Breakfast
    Porridge
      with honey £4.50
    |
    # Cakes
    Brownie £3
    Flapjack £2
    @ 2027-01-07 11:30
    # ~Breakfast~
    ~Porridge~
      ~with~ ~honey~ ~£4.50~
    # Lunch
    Leek soup £6
    |
    # Cakes
    ~Brownie~ ~£3~
    Flapjack £2
    @ 2027-01-08 07:30
    # Brunch
    Eggs on
      sourdough
      toast £7
    |

    """
  with_tool(() => { expect boards_of(input, "--wrap 12 --spare 6") == boards })
}

test "a clean version with no lines leaves an empty board" with scenarios {
  input = "@ 8:00\nScone £3\nBrownie £3.20\n|\nTea £2\n"
    + "@ 12:00\nBrownie £3.20\n|\nTea £2\n"
    + "@ 17:00 clean\n"
  plan = """
    @ 17:00
        0.2s  wipe "Scone £3"
        0.9s  wipe "Brownie £3.20"
        1.8s  wipe "Tea £2"
        2.5s  pause for 3.0s

    """
  with_tool(() => { expect plan_of(input, "--from 17:00") == plan })
}

test "a dish that was wiped by a past cleaning is written as a new one" with scenarios {
  input = "@ 7:30\nPorridge £4.50\nBacon bap £4.80\n"
    + "@ 9:00\nPorridge £4.50\n"
    + "@ 11:30 clean\nQuiche £7\n"
    + "@ 15:00\nQuiche £7\nBacon bap £4.80\n"
  plan = """
    @ 15:00
        0.2s  write "Bacon bap £4.80"
        1.5s  pause for 3.9s

    """
  with_tool(() => { expect plan_of(input, "--from 15:00") == plan })
}

test "clean makes no difference on the first version" with scenarios {
  options = each("", "--plan", "--boards", "--from 10:00")
  with_tool(() => {
    expect run_command(options, two_versions.replace("9:00", "9:00 clean"))
      == run_command("menu {options}")
  })
}

test "only clean may follow a version's time, and --from doesn't take it" with scenarios {
  input = "@ 7:30\nPorridge £4.50\n@ 11:30 clean\nQuiche £7\n"
  with_tool(() => {
    expect run_command("--boards", input.replace("clean", "clean now"))
      == refusal(1, "line 3: expected a time, as in @ 07:30 or @ 2027-01-07 07:30")
    ran = run_command("--plan --from '11:30 clean'", input)
    expect ran.exit_code == 2 and ran.stdout == "" and ran.stderr.contains("--from")
  })
}
