// Which old dish or heading a line is.
import server/scenarios
import ./tool { boards_of, plan_of, with_tool }

test "a dish slides under a new heading, and leaves its namesake behind" with scenarios {
  input = "@ 8:00\n# Coffee\nLatte £3\nLatte £4\n@ 15:00\n# Coffee\nLatte £3\n# Iced\nLatte £4\n"
  plan = """
    @ 15:00
        0.2s  slide "Latte £4"
        1.3s  write "Iced"
        2.0s  pause for 3.3s

    """
  with_tool(() => { expect plan_of(input, "--from 15:00") == plan })
}

test "a heading that's used twice keeps its own section's dishes" with scenarios {
  input = "@ 9:00\n# Vegan\nPorridge £4\n# Meat\nBacon bap £5\n# Vegan\nFalafel £6\nDal £7\n"
    + "@ 10:00\n# Vegan\nDal £7\n"
  boards = """
    @ 09:00
    # Vegan
    Porridge £4
    # Meat
    Bacon bap £5
    # Vegan
    Falafel £6
    Dal £7
    @ 10:00
    # ~Vegan~
    ~Porridge~ ~£4~
    # ~Meat~
    ~Bacon~ ~bap~ ~£5~
    # Vegan
    ~Falafel~ ~£6~
    Dal £7

    """
  with_tool(() => { expect boards_of(input) == boards })
}

test "a dish under a reworded heading isn't taken for its namesake" with scenarios {
  input = "@ 9:00\n# Hot drinks\nLatte £3\nMocha £4\n# Iced drinks\nLatte £4\nFrappé £5\n"
    + "@ 15:00\n# Hot drinks\nMocha £4\n# Iced drinks (happy hour)\nLatte £3\n"
  boards = """
    @ 09:00
    # Hot drinks
    Latte £3
    Mocha £4
    # Iced drinks
    Latte £4
    Frappé £5
    @ 15:00
    # Hot drinks
    ~Latte~ ~£3~
    Mocha £4
    # Iced drinks (happy hour)
    Latte ~£4~ £3
    ~Frappé~ ~£5~

    """
  with_tool(() => { expect boards_of(input) == boards })
}

test "a heading that rewords two others is the one that has its dishes" with scenarios {
  input = "@ 9:00\n# Hot drinks\nTea £2\n# Cold drinks\nJuice £3\nCola £2\n"
    + "@ 15:00\n# Drinks\nCola £2\n"
  boards = """
    @ 09:00
    # Hot drinks
    Tea £2
    # Cold drinks
    Juice £3
    Cola £2
    @ 15:00
    # ~Hot~ ~drinks~
    ~Tea~ ~£2~
    # Drinks
    ~Juice~ ~£3~
    Cola £2

    """
  with_tool(() => { expect boards_of(input) == boards })
}

test "symbols don't join unrelated headings or dishes" with scenarios {
  input = "@ 9:00\n# * Soups & salads *\nGreek salad £6\n# * Specials *\nLeek soup - £5\nHam & egg pie - £7\n* * *\n"
    + "@ 10:00\n# * Specials *\nPea soup - £5\nTuna & egg pie - £7\n* * *\n# * Cakes & pastries *\nBrownie £3\n"
  boards = """
    @ 09:00
    # * Soups & salads *
    Greek salad £6
    # * Specials *
    Leek soup - £5
    Ham & egg pie - £7
    * * *
    @ 10:00
    # ~*~ ~Soups~ ~&~ ~salads~ ~*~
    ~Greek~ ~salad~ ~£6~
    # * Specials *
    ~Leek~ ~soup~ ~-~ ~£5~
    Pea soup - £5
    ~Ham~ Tuna & egg pie - £7
    * * *
    # * Cakes & pastries *
    Brownie £3

    """
  with_tool(() => { expect boards_of(input, "--spare 4") == boards })
}

test "mending a word's punctuation doesn't show its dish as sold out" with scenarios {
  input = "@ 9:00\nShepherds pie £5\nB.L.T. £6\nCola 1.5l £3\n"
    + "@ 10:00\nShepherd's pie £5\nBLT £6\nCola 15l £3\n"
    + "@ 11:00\nShepherd’s pie £5\nBLT £6\nCola 15l £3\n"
  boards = """
    @ 09:00
    Shepherds pie £5
    B.L.T. £6
    Cola 1.5l £3
    @ 10:00
    Shepherd's pie £5
    BLT £6
    ~Cola~ ~1.5l~ ~£3~
    Cola 15l £3
    @ 11:00
    Shepherd’s pie £5
    BLT £6
    ~Cola~ ~1.5l~ ~£3~
    Cola 15l £3

    """
  with_tool(() => { expect boards_of(input) == boards })
}
