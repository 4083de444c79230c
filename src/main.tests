// These tests run the real main on a simulated machine.
import server/scenarios { CommandResult, read_file, run_command, start_command, write_file }

const two_versions = "@ 9:00\nTea 2\nPie 4\n@ 12:00\nTea 3\n"

fn with_tool(scene: fn()) {
  scenarios.run(main, autostart: false, files: [("menu", two_versions)], scene)
}

fn refusal(exit_code: u8, message: Str) -> CommandResult {
  CommandResult { exit_code, stderr: "chalkboard: {message}\n" }
}

// What a run prints, which has to succeed.
fn output_of(options: Str, input: Str) -> Text {
  ran = run_command(options, input)
  expect ran == CommandResult { stdout: ran.stdout }
  ran.stdout
}

fn plan_of(input: Str, options: Str = "") -> Text { output_of("{options} --plan", input) }

fn boards_of(input: Str, options: Str = "") -> Text { output_of("--boards {options}", input) }

test "the plan lists each step and pause" with scenarios {
  plan = """
    @ 09:00
        0.2s  write "Tea 2"
        0.9s  write "Pie 4"
        1.5s  pause for 4.2s
    @ 12:00
        5.9s  cross out "2"
        6.3s  cross out "Pie 4"
        6.8s  slide "2"
        7.9s  write "3"
        8.4s  pause for 4.2s

    """
  with_tool(() => {
    expect plan_of(input: "", options: "menu") == plan
    expect plan_of(two_versions) == plan
    expect plan_of(input: "", options: "menu --pause 10s").ends_with("pause for 11.2s\n")
  })
}

// A menu whose versions are an hour apart, from 0:00. Each also has a long line, which leaves room
// for old prices.
fn hourly(versions: [Str]) -> Text {
  var input = ""
  for hour, lines in versions {
    input.add("@ {hour}:00\n{lines}\nEggs on sourdough toast with chilli £6.80\n")
  }

  input
}

test "prices side by side are replaced, and the dish's name stays" with scenarios {
  input = hourly(["Latte £3.00 £3.50", "Latte £2.40 £2.90"])
  plan = """
    @ 01:00
        0.2s  cross out "£3.00 £3.50"
        0.8s  slide "£3.00 £3.50"
        1.9s  write "£2.40 £2.90"
        3.0s  pause for 4.2s

    """
  with_tool(() => { expect plan_of(input, "--from 1:00") == plan })
}

test "a price that stays beside a new one is kept" with scenarios {
  input = hourly(["Latte £3.00 £3.50", "Latte £2.40 £3.50"])
  plan = """
    @ 01:00
        0.2s  cross out "£3.00"
        0.7s  slide "£3.00"
        1.8s  write "£2.40"
        2.5s  pause for 3.6s

    """
  with_tool(() => { expect plan_of(input, "--from 1:00") == plan })
}

test "a dish can have three prices" with scenarios {
  input = hourly(["Mocha 3,20 3,70 4,00", "Mocha 2,70 3,10 3,50"])
  plan = """
    @ 01:00
        0.2s  cross out "3,20 3,70 4,00"
        0.9s  slide "3,20 3,70 4,00"
        2.0s  write "2,70 3,10 3,50"
        3.1s  pause for 4.8s

    """
  with_tool(() => { expect plan_of(input, "--from 1:00") == plan })
}

test "prices side by side can be in pence or in whole pounds" with scenarios {
  input = hourly(["Tea 80p 95p\nChai £3 £4", "Tea 60p 75p\nChai £1 £2"])
  plan = """
    @ 01:00
        0.2s  cross out "80p 95p"
        0.8s  cross out "£3 £4"
        1.3s  slide "80p 95p", "£3 £4"
        2.4s  write "60p 75p"
        3.2s  write "£1 £2"
        3.9s  pause for 5.4s

    """
  with_tool(() => { expect plan_of(input, "--from 1:00") == plan })
}

test "a second price is written beside the first" with scenarios {
  input = hourly(["Tea £2.00", "Tea £2.00 £2.50"])
  plan = """
    @ 01:00
        0.2s  slide "£2.00"
        1.3s  write "£2.50"
        2.0s  pause for 3.3s

    """
  with_tool(() => { expect plan_of(input, "--from 1:00") == plan })
}

test "a sold-out dish comes back with two new prices" with scenarios {
  input = hourly(["Latte £3.00 £3.50", "", "Latte £2.40 £2.90"])
  plan = """
    @ 02:00
        0.2s  uncross "Latte"
        0.9s  slide "£3.00 £3.50"
        2.0s  write "£2.40 £2.90"
        3.0s  pause for 3.9s

    """
  with_tool(() => { expect plan_of(input, "--from 2:00") == plan })
}

test "a bare number before the price is part of the name" with scenarios {
  input = hourly(["Combo 2 6.50", "Combo 3 6.50"])
  plan = """
    @ 01:00
        0.2s  cross out "Combo 2 6.50"
        0.9s  slide "Eggs on sourdough toast with chilli £6.80"
        2.0s  write "Combo 3 6.50"
        3.1s  pause for 4.8s

    """
  with_tool(() => { expect plan_of(input, "--from 1:00") == plan })
}

test "a dish slides under a new heading, and leaves its namesake behind" with scenarios {
  input = "@ 8:00\n# Coffee\nLatte £3\nLatte £4\n@ 15:00\n# Coffee\nLatte £3\n# Iced\nLatte £4\n"
  plan = """
    @ 15:00
        0.2s  slide "Latte £4"
        1.3s  write "Iced"
        2.0s  pause for 3.3s

    """
  with_tool(() => { expect plan_of(input, "--from 15:00") == plan })
}

test "a heading that goes is crossed out with its dish" with scenarios {
  input = "@ 8:00\n# Iced\nLatte £4\n# Hot\nLatte £3\n@ 15:00\n# Iced\nLatte £4"
  plan = """
    @ 15:00
        0.2s  cross out "Hot"
        0.7s  cross out "Latte £3"
        1.3s  pause for 3.9s

    """
  with_tool(() => { expect plan_of(input, "--from 15:00") == plan })
}

test "a crossed-out section stays above the heading that takes its place" with scenarios {
  input = "@ 8:00\n# Breakfast\nPorridge £4\n# Drinks\nTea £2\n"
    + "@ 15:00\n# Lunch\nSoup £5\n# Drinks\nTea £2"
  plan = """
    @ 15:00
        0.2s  cross out "Breakfast"
        0.9s  cross out "Porridge £4"
        1.5s  slide "Drinks", "Tea £2"
        2.6s  write "Lunch"
        3.4s  write "Soup £5"
        4.2s  pause for 4.8s

    """
  with_tool(() => { expect plan_of(input, "--from 15:00") == plan })
}

test "a heading that comes back is uncrossed" with scenarios {
  input = "@ 8:00\n# Iced\nLatte £4\n# Hot\nLatte £3\n"
    + "@ 12:00\n# Iced\nLatte £4\n"
    + "@ 15:00\n# Iced\nLatte £4\n# Hot\nLatte £3"
  plan = """
    @ 15:00
        0.2s  uncross "Hot"
        0.9s  uncross "Latte £3"
        1.6s  pause for 3.9s

    """
  with_tool(() => { expect plan_of(input, "--from 15:00") == plan })
}

test "a crossed-out section goes below a dish that's still on sale" with scenarios {
  input =
    "@ 8:00\n# Drinks\nTea £2\n# Iced\nLatte £4\nMocha £5\n@ 15:00\n# Drinks\nTea £2\nMocha £5"
  plan = """
    @ 15:00
        0.2s  cross out "Iced"
        0.7s  cross out "Latte £4"
        1.3s  slide off "Mocha £5"
        2.4s  slide "Iced", "Latte £4"
        3.5s  slide on "Mocha £5"
        4.6s  pause for 4.5s

    """
  with_tool(() => { expect plan_of(input, "--from 15:00") == plan })
}

test "a full board wipes a crossed-out heading with its last dish" with scenarios {
  input = "@ 8:00\n# Hot\nTea £2\nChai £3\n# Iced\nLatte £4\n"
    + "@ 12:00\n# Hot\nTea £2\nChai £3\n"
    + "@ 15:00\n# Hot\nTea £2\nChai £3\nMocha £5"
  plan = """
    @ 15:00
        0.2s  wipe "Iced"
        0.9s  wipe "Latte £4"
        1.6s  write "Mocha £5"
        2.5s  pause for 3.6s

    """
  with_tool(() => { expect plan_of(input, "--from 15:00 --spare 0") == plan })
}

test "--boards prints every version's board, whatever --from says" with scenarios {
  input = "@ 8:00\n# Hot\nTea  £2\n\n# Iced\nMocha £4\n@ 9:00\n# Hot\nTea £3\n\n@ 10:00"
  boards = """
    @ 08:00
    # Hot
    Tea £2

    # Iced
    Mocha £4
    @ 09:00
    # Hot
    Tea ~£2~ £3
    # ~Iced~
    ~Mocha~ ~£4~
    @ 10:00
    # ~Hot~
    ~Tea~ ~£2~ ~£3~
    # ~Iced~
    ~Mocha~ ~£4~

    """
  with_tool(() => {
    expect boards_of(input, each("", "--from 9:30", "--from 23:00")) == boards
    expect boards_of(two_days, "--from 9:00")
      == "@ 2027-01-07 08:00\nSoup £4\n@ 2027-01-08 08:00\n~Soup~ ~£4~\nPie £5\n"
  })
}

test "--wrap counts characters, and leaves out prices and headings" with scenarios {
  version = "# Today at the counter\nCafé crème £3.20 £3.70\nHot Jägerschnitzel in a bun"
  boards = """
    @ 08:00
    # Today at the counter
    Café crème £3.20 £3.70
    Hot
      Jägerschnitzel
      in a bun £9
    @ 09:00
    # Today at the counter
    Café crème £3.20 £3.70
    Hot
      Jägerschnitzel
      in a bun ~£9~ £8

    """
  input = "@ 8:00\n{version} £9\n@ 9:00\n{version} £8\n"
  with_tool(() => { expect boards_of(input, "--wrap 10 --from 10:00") == boards })
}

test "a wrapped dish is reworded, and keeps its rows when it sells out" with scenarios {
  input = "@ 8:00\nHam and egg pie with peas £7\nLeek and bean soup with rye £5\n"
    + "@ 9:00\nChicken and egg pie with peas £7\nLeek and bean stew with rye £5\n"
    + "@ 10:00\nLeek and bean stew with rye £5\n"
  boards = """
    @ 08:00
    Ham and egg pie
      with peas £7
    Leek and bean
      soup with rye £5
    @ 09:00
    ~Ham~ Chicken and egg
      pie with peas £7
    Leek and bean
      ~soup~ stew with rye £5
    @ 10:00
    ~Ham~ ~Chicken~ ~and~ ~egg~
      ~pie~ ~with~ ~peas~ ~£7~
    Leek and bean
      ~soup~ stew with rye £5

    """
  with_tool(() => { expect boards_of(input, "--wrap 16") == boards })
}

test "two columns are printed one after the other, with their wrapped dishes" with scenarios {
  input = "@ 8:00\n# Lunch\nRoast tomato soup with sourdough bread £6.20\nBacon bap £4.80\n\n|\n\n# Coffee\nLatte £3.20\n\nTea £2\n"
    + "@ 12:00\n# Lunch\nBacon bap £4.80\n|\n# Coffee\nLatte £2.50\n\nTea £2\n"
  boards = """
    @ 08:00
    # Lunch
    Roast tomato soup
      with sourdough
      bread £6.20
    Bacon bap £4.80
    |
    # Coffee
    Latte £3.20

    Tea £2
    @ 12:00
    # Lunch
    ~Roast~ ~tomato~ ~soup~
      ~with~ ~sourdough~
      ~bread~ ~£6.20~
    Bacon bap £4.80
    |
    # Coffee
    Latte ~£3.20~ £2.50

    Tea £2

    """
  with_tool(() => { expect boards_of(input, "--wrap 17") == boards })
}

test "a sold-out dish follows its heading to the other column, unless that's crossed out"
    with scenarios {
  input = "@ 8:00\n# Breakfast\nPorridge £4\n|\n# Cakes\nBrownie £3\nScone £2\n# Coffee\nLatte £3\n"
    + "@ 12:00\n# Cakes\nScone £2\n|\n# Coffee\nLatte £3\n"
    + "@ 15:00\n# Cakes\nScone £2\n"
  boards = """
    @ 08:00
    # Breakfast
    Porridge £4
    |
    # Cakes
    Brownie £3
    Scone £2
    # Coffee
    Latte £3
    @ 12:00
    # ~Breakfast~
    ~Porridge~ ~£4~
    # Cakes
    ~Brownie~ ~£3~
    Scone £2
    |
    # Coffee
    Latte £3
    @ 15:00
    # ~Breakfast~
    ~Porridge~ ~£4~
    # Cakes
    ~Brownie~ ~£3~
    Scone £2
    |
    # ~Coffee~
    ~Latte~ ~£3~

    """
  with_tool(() => { expect boards_of(input) == boards })
}

test "a column may be empty, and a version without a | is all on the left" with scenarios {
  input =
    "@ 8:00\n# Food\nPie £5\n|\nTea £2\n" + "@ 9:00\n|\nTea £2\n" + "@ 10:00\n# Food\nPie £5\n"
  boards = """
    @ 08:00
    # Food
    Pie £5
    |
    Tea £2
    @ 09:00
    # ~Food~
    ~Pie~ ~£5~
    |
    Tea £2
    @ 10:00
    # Food
    Pie £5
    |
    ~Tea~ ~£2~

    """
  with_tool(() => { expect boards_of(input) == boards })
}

test "a full column wipes a wrapped dish whole, and leaves the other column alone" with scenarios {
  input = "@ 8:00\nBeans on rye toast £5\nBap £4\nPie £6\n|\nTea £2\nLatte £3\n"
    + "@ 9:00\nBeans on rye toast £5\nBap £4\nPie £6\n|\nLatte £3\n"
    + "@ 10:00\nBap £4\nPie £6\n|\nLatte £3\n"
    + "@ 11:00\nBap £4\nSoup £5\nWrap £6\n|\nLatte £3\n"
  boards = """
    @ 08:00
    Beans on rye
      toast £5
    Bap £4
    Pie £6
    |
    Tea £2
    Latte £3
    @ 09:00
    Beans on rye
      toast £5
    Bap £4
    Pie £6
    |
    ~Tea~ ~£2~
    Latte £3
    @ 10:00
    ~Beans~ ~on~ ~rye~
      ~toast~ ~£5~
    Bap £4
    Pie £6
    |
    ~Tea~ ~£2~
    Latte £3
    @ 11:00
    Bap £4
    ~Pie~ ~£6~
    Soup £5
    Wrap £6
    |
    ~Tea~ ~£2~
    Latte £3

    """
  with_tool(() => {
    expect boards_of(input, "--wrap 12 --spare 0 --shape 10:1") == boards
  })
}

test "the plan takes a dish to the other column, and writes a row at a time" with scenarios {
  input = "@ 8:00\nSoup £4\nScone £2\nPie £5\n|\nTea £2\n"
    + "@ 9:00\nSoup £4\nPie £5\nBap £4\n|\nHot chocolate with cream £4\nTea £2\nScone £2\n"
  plan = """
    @ 09:00
        0.2s  slide off "Scone £2"
        1.3s  slide "Pie £5", "Tea £2"
        2.4s  slide on "Scone £2"
        3.5s  write "Bap £4"
        4.3s  write "Hot chocolate"
        5.4s  write "with cream £4"
        6.6s  pause for 5.7s

    """
  with_tool(() => { expect plan_of(input, "--wrap 13 --from 09:00") == plan })
}

test "lunch starts on a clean board, and then sells out as usual" with scenarios {
  input = "@ 7:30\n# Breakfast\nPorridge £4.50\nBacon bap £4.80\nEggs on toast £5\n"
    + "@ 9:00\n# Breakfast\nPorridge £3.90\nEggs on toast £5\n"
    + "@ 11:30 clean\n# Lunch\nLeek soup £6\nQuiche £7\n"
    + "@ 13:00\n# Lunch\nQuiche £6.50\n"
  boards = """
    @ 07:30
    # Breakfast
    Porridge £4.50
    Bacon bap £4.80
    Eggs on toast £5
    @ 09:00
    # Breakfast
    Porridge ~£4.50~ £3.90
    ~Bacon~ ~bap~ ~£4.80~
    Eggs on toast £5
    @ 11:30
    # Lunch
    Leek soup £6
    Quiche £7
    @ 13:00
    # Lunch
    ~Leek~ ~soup~ ~£6~
    Quiche ~£7~ £6.50

    """
  with_tool(() => { expect boards_of(input, "--spare 6") == boards })
}

test "a clean version wipes before it writes, and crosses nothing out" with scenarios {
  input = "@ 7:30\n# Breakfast\nPorridge £4.50\nBacon bap £4.80\nEggs on toast £5\n"
    + "@ 9:00\n# Breakfast\nPorridge £3.90\nEggs on toast £5\n"
    + "@ 11:30 clean\n# Lunch\nLeek soup £6\nQuiche £7\n"
  plan = """
    @ 11:30
        0.2s  wipe "Breakfast"
        1.0s  wipe "Porridge £4.50 £3.90"
        1.9s  wipe "Bacon bap £4.80"
        2.8s  wipe "Eggs on toast £5"
        3.6s  write "Lunch"
        4.4s  write "Leek soup £6"
        5.5s  write "Quiche £7"
        6.5s  pause for 4.8s

    """
  with_tool(() => { expect plan_of(input, "--from 11:30 --spare 6") == plan })
}

test "a new day starts clean in both columns" with scenarios {
  input = "@ 2027-01-07 07:30 clean\n# Breakfast\nPorridge with honey £4.50\n|\n# Cakes\nBrownie £3\nFlapjack £2\n"
    + "@ 11:30\n# Lunch\nLeek soup £6\n|\n# Cakes\nFlapjack £2\n"
    + "@ 2027-01-08 07:30 clean\n# Brunch\nEggs on sourdough toast £7\n"
  boards = """
    @ 2027-01-07 07:30
    # Breakfast
    Porridge
      with honey £4.50
    |
    # Cakes
    Brownie £3
    Flapjack £2
    @ 2027-01-07 11:30
    # ~Breakfast~
    ~Porridge~
      ~with~ ~honey~ ~£4.50~
    # Lunch
    Leek soup £6
    |
    # Cakes
    ~Brownie~ ~£3~
    Flapjack £2
    @ 2027-01-08 07:30
    # Brunch
    Eggs on
      sourdough
      toast £7
    |

    """
  with_tool(() => { expect boards_of(input, "--wrap 12 --spare 6") == boards })
}

test "a clean version with no lines leaves an empty board" with scenarios {
  input = "@ 8:00\nScone £3\nBrownie £3.20\n|\nTea £2\n"
    + "@ 12:00\nBrownie £3.20\n|\nTea £2\n"
    + "@ 17:00 clean\n"
  plan = """
    @ 17:00
        0.2s  wipe "Scone £3"
        0.9s  wipe "Brownie £3.20"
        1.8s  wipe "Tea £2"
        2.5s  pause for 3.0s

    """
  with_tool(() => { expect plan_of(input, "--from 17:00") == plan })
}

test "a dish that was wiped by a past cleaning is written as a new one" with scenarios {
  input = "@ 7:30\nPorridge £4.50\nBacon bap £4.80\n"
    + "@ 9:00\nPorridge £4.50\n"
    + "@ 11:30 clean\nQuiche £7\n"
    + "@ 15:00\nQuiche £7\nBacon bap £4.80\n"
  plan = """
    @ 15:00
        0.2s  write "Bacon bap £4.80"
        1.5s  pause for 3.9s

    """
  with_tool(() => { expect plan_of(input, "--from 15:00") == plan })
}

test "only clean may follow a version's time, and --from doesn't take it" with scenarios {
  input = "@ 7:30\nPorridge £4.50\n@ 11:30 clean\nQuiche £7\n"
  with_tool(() => {
    expect run_command("--boards", input.replace("clean", "clean now"))
      == refusal(1, "line 3: expected a time, as in @ 07:30 or @ 2027-01-07 07:30")
    ran = run_command("--plan --from '11:30 clean'", input)
    expect ran.exit_code == 2 and ran.stdout == "" and ran.stderr.contains("--from")
  })
}

test "clean makes no difference on the first version" with scenarios {
  options = each("", "--plan", "--boards", "--from 10:00")
  with_tool(() => {
    expect run_command(options, two_versions.replace("9:00", "9:00 clean"))
      == run_command("menu {options}")
  })
}

test "a dish's number stays in its name before a lone currency sign or dots" with scenarios {
  input = "@ 9:00\nMenu 1 € 9,50\nMenu 2 € 12,50\nCombo 1 ... £6\nCombo 2 ... £7\nLatte 3 € 4 €\nMocha € 3 € 4\n"
    + "@ 10:00\nMenu 2 € 11,50\nCombo 2 ... £5\nLatte 2 € 5 €\nMocha € 2 € 5\n"
  boards = """
    @ 09:00
    Menu 1 € 9,50
    Menu 2 € 12,50
    Combo 1 ... £6
    Combo 2 ... £7
    Latte 3 € 4 €
    Mocha € 3 € 4
    @ 10:00
    ~Menu~ ~1~ ~€~ ~9,50~
    Menu 2 € ~12,50~ 11,50
    ~Combo~ ~1~ ~...~ ~£6~
    Combo 2 ... ~£7~ £5
    Latte ~3~ 2 € ~4~ 5 €
    Mocha € ~3~ 2 € ~4~ 5

    """
  with_tool(() => { expect boards_of(input) == boards })
}

test "a numbered dish with a lone currency sign slides to another heading" with scenarios {
  input = "@ 9:00\n# Lunch\nMenu 1 € 9,50\n"
    + "@ 15:00\n# Lunch\nMenu 2 € 12,50\n# Offers\nMenu 1 € 9,50\n"
  plan = """
    @ 15:00
        0.2s  slide "Menu 1 € 9,50"
        1.3s  write "Menu 2 € 12,50"
        2.5s  write "Offers"
        3.4s  pause for 4.5s

    """
  with_tool(() => { expect plan_of(input, "--from 15:00") == plan })
}

test "the longest row has room for a wide old price" with scenarios {
  input = "@ 9:00\nSteak and chips £14.50\n@ 10:00\nSteak and chips £12.50\n"
  boards = """
    @ 09:00
    Steak and chips £14.50
    @ 10:00
    Steak and chips ~£14.50~ £12.50

    """
  with_tool(() => { expect boards_of(input) == boards })
}

test "a wrapped dish's last row has room for two old prices" with scenarios {
  input = "@ 9:00\nBap £4\n|\nIced vanilla oat milk latte £3.00 £3.50\n"
    + "@ 10:00\nBap £4\n|\nIced vanilla oat milk latte £2.40 £2.90\n"
  boards = """
    @ 09:00
    Bap £4
    |
    Iced vanilla
      oat milk latte £3.00 £3.50
    @ 10:00
    Bap £4
    |
    Iced vanilla
      oat milk latte ~£3.00~ ~£3.50~ £2.40 £2.90

    """
  with_tool(() => { expect boards_of(input, "--wrap 14") == boards })
}

test "symbols don't join unrelated headings or dishes" with scenarios {
  input = "@ 9:00\n# * Soups & salads *\nGreek salad £6\n# * Specials *\nLeek soup - £5\nHam & egg pie - £7\n* * *\n"
    + "@ 10:00\n# * Specials *\nPea soup - £5\nTuna & egg pie - £7\n* * *\n# * Cakes & pastries *\nBrownie £3\n"
  boards = """
    @ 09:00
    # * Soups & salads *
    Greek salad £6
    # * Specials *
    Leek soup - £5
    Ham & egg pie - £7
    * * *
    @ 10:00
    # ~*~ ~Soups~ ~&~ ~salads~ ~*~
    ~Greek~ ~salad~ ~£6~
    # * Specials *
    ~Leek~ ~soup~ ~-~ ~£5~
    Pea soup - £5
    ~Ham~ Tuna & egg pie - £7
    * * *
    # * Cakes & pastries *
    Brownie £3

    """
  with_tool(() => { expect boards_of(input, "--spare 4") == boards })
}

test "mending a word's punctuation doesn't show its dish as sold out" with scenarios {
  input = "@ 9:00\nShepherds pie £5\nB.L.T. £6\nCola 1.5l £3\n"
    + "@ 10:00\nShepherd's pie £5\nBLT £6\nCola 15l £3\n"
    + "@ 11:00\nShepherd’s pie £5\nBLT £6\nCola 15l £3\n"
  boards = """
    @ 09:00
    Shepherds pie £5
    B.L.T. £6
    Cola 1.5l £3
    @ 10:00
    Shepherd's pie £5
    BLT £6
    ~Cola~ ~1.5l~ ~£3~
    Cola 15l £3
    @ 11:00
    Shepherd’s pie £5
    BLT £6
    ~Cola~ ~1.5l~ ~£3~
    Cola 15l £3

    """
  with_tool(() => { expect boards_of(input) == boards })
}

test "a heading that's used twice keeps its own section's dishes" with scenarios {
  input = "@ 9:00\n# Vegan\nPorridge £4\n# Meat\nBacon bap £5\n# Vegan\nFalafel £6\nDal £7\n"
    + "@ 10:00\n# Vegan\nDal £7\n"
  boards = """
    @ 09:00
    # Vegan
    Porridge £4
    # Meat
    Bacon bap £5
    # Vegan
    Falafel £6
    Dal £7
    @ 10:00
    # ~Vegan~
    ~Porridge~ ~£4~
    # ~Meat~
    ~Bacon~ ~bap~ ~£5~
    # Vegan
    ~Falafel~ ~£6~
    Dal £7

    """
  with_tool(() => { expect boards_of(input) == boards })
}

test "an unchanged heading stays at a clean version, and slides to its place" with scenarios {
  input = "@ 9:00\n# Morning specials\nPorridge £4\nBacon bap £5\n# Coffee\nLatte £3\n"
    + "@ 15:00 clean\n# Lunch specials\nQuiche £7\n# Coffee\nLatte £3\n"
  plan = """
    @ 15:00
        0.2s  wipe "Morning specials"
        1.1s  wipe "Porridge £4"
        1.9s  wipe "Bacon bap £5"
        2.7s  slide "Coffee", "Latte £3"
        3.8s  write "Lunch specials"
        5.2s  write "Quiche £7"
        6.1s  pause for 4.2s

    """
  with_tool(() => { expect plan_of(input, "--from 15:00") == plan })
}

test "a second | in a version is refused" with scenarios {
  input = "@ 8:00\nPie £5\n|\nTea £2\n@ 9:00\nPie £5\n|\nTea £2\n|\nScone £2\n"
  message = "line 9: a version can only have one |, since the board has two columns at most"
  with_tool(() => { expect run_command("", input) == refusal(1, message) })
}

test "--wrap is from 10 to 200" with scenarios {
  (wrap, exit_code) = each(("9", 2), ("10", 0), ("200", 0), ("201", 2), ("wide", 2))
  with_tool(() => {
    expect run_command("menu --wrap {wrap}").exit_code == exit_code
  })
}

test "--boards can't go with --plan" with scenarios {
  with_tool(() => {
    ran = run_command("menu --boards --plan")
    expect ran.exit_code == 2 and ran.stdout == ""
    expect ran.stderr.contains("--plan and --boards can't be used together")
  })
}

test "the picture is the same whether it's printed or saved" with scenarios {
  with_tool(() => {
    printed = run_command("menu").stdout
    expect printed.starts_with("<svg ") and printed.contains("<desc>Pie</desc>")
    expect run_command("menu -o board.svg") == CommandResult {}
    expect read_file("board.svg") == printed
  })
}

test "a preview shows each version's time, and a board in real time doesn't" with scenarios {
  with_tool(() => {
    label = "<desc>{each("09:00", "12:00")}</desc>"
    expect run_command("menu").stdout.contains(label)
    expect not run_command("menu --from 8:00").stdout.contains(label)
  })
}

test "the picture never replaces the menu, and a bad menu leaves the old picture" with scenarios {
  with_tool(() => {
    expect run_command("menu -o ./menu") == refusal(3, "saving to ./menu would replace the menu")
    expect run_command("-o menu", input: "Tea").exit_code == 1
    expect read_file("menu") == two_versions
  })
}

test "the picture doesn't replace a menu that was read from standard input" with scenarios {
  with_tool(() => {
    expect run_command("-o menu", input: two_versions)
      == refusal(3, "saving to menu would replace the menu")
    expect read_file("menu") == two_versions
  })
}

test "-o saves over any file but the menu, however that's given" (
  price: u8,
  is_piped: Bool,
  is_plan: Bool,
  is_from_windows: Bool,
) with scenarios {
  start = if is_from_windows { "\u{feff}@ 9:00\r\n" } else { "@ 9:00\n" }
  text = "{start}Tea {price}"
  options = "{if is_piped { "" } else { "today" }} {if is_plan { "--plan" } else { "" }}"
  with_tool(() => {
    write_file("today", text)
    expect run_command("{options} -o ./today", input: text).exit_code == 3
    expect read_file("today") == text

    // The first run replaces a file that's as long as the menu, and the second its own result.
    write_file("result", text.replace("Tea", "Pie"))
    for _ in 0..2 {
      expect run_command("{options} -o result", input: text) == CommandResult {}
      expect read_file("result") == run_command(options, input: text).stdout
    }
  })
}

test "a mistake gets a message and an exit code" with scenarios {
  with_tool(() => {
    expect run_command("", input: "@ 9:00\n#") == refusal(1, "line 2: the heading has no words")
    expect run_command("x") == refusal(2, "\"x\": no such file or folder")
    expect run_command(
      "menu {each("--shape 16", "--spare=-1", "--pause=-1s", "--pause 25h", "--from noon")}"
    ).exit_code == 2
  })
}

const two_days = "@ 2027-01-07 8:00\nSoup £4\n@ 2027-01-08 8:00\nPie £5\n"

test "--from needs a date if the menu has several, and nothing is saved" with scenarios {
  message = "the menu has several days, so --from needs a date, as in --from '2027-01-07 09:00'"
  with_tool(() => {
    write_file("board.svg", "the old picture")
    expect run_command("--from 09:00 {each("", "--plan", "-o board.svg")}", input: two_days)
      == refusal(2, message)
    expect read_file("board.svg") == "the old picture"
  })
}

test "--from with a date plays that day" with scenarios {
  with_tool(() => {
    plan = plan_of(two_days, "--from '2027-01-08 07:00'")
    expect plan.starts_with("@ 2027-01-08 08:00\n 3600.2s  cross out \"Soup £4\"\n")
  })
}

test "a mistake in the menu is reported before a --from that has no date" with scenarios {
  with_tool(() => {
    expect run_command("--from 09:00", input: "{two_days}#")
      == refusal(1, "line 5: the heading has no words")
  })
}

test "--from needs no date if the menu has just one" with scenarios {
  plan = """
    @ 2027-01-07 15:00
        0.2s  cross out "Soup £4"
        0.8s  write "Pie £5"
        1.5s  pause for 4.2s

    """
  input = "@ 2027-01-07 8:00\nSoup £4\n@ {each("", "2027-01-07")} 15:00\nPie £5\n"
  with_tool(() => { expect plan_of(input, "--from 15:00") == plan })
}

test "a reader that goes away ends the tool with 141" with scenarios {
  with_tool(() => {
    process = start_command("menu")
    process.close_output()
    expect process.wait_for_exit(1m) == 141
  })
}
