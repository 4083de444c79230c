// Dishes that take several rows.
import server/scenarios { run_command }
import ./tool { boards_of, with_tool }

test "--wrap counts characters, and leaves out prices and headings" with scenarios {
  version = "# Today at the counter\nCafé crème £3.20 £3.70\nHot Jägerschnitzel in a bun"
  boards = """
    @ 08:00
    # Today at the counter
    Café crème £3.20 £3.70
    Hot
      Jägerschnitzel
      in a bun £9
    @ 09:00
    # Today at the counter
    Café crème £3.20 £3.70
    Hot
      Jägerschnitzel
      in a bun ~£9~ £8

    """
  input = "@ 8:00\n{version} £9\n@ 9:00\n{version} £8\n"
  with_tool(() => { expect boards_of(input, "--wrap 10 --from 10:00") == boards })
}

test "a wrapped dish is reworded, and keeps its rows when it sells out" with scenarios {
  input = "@ 8:00\nHam and egg pie with peas £7\nLeek and bean soup with rye £5\n"
    + "@ 9:00\nChicken and egg pie with peas £7\nLeek and bean stew with rye £5\n"
    + "@ 10:00\nLeek and bean stew with rye £5\n"
  boards = """
    @ 08:00
    Ham and egg pie
      with peas £7
    Leek and bean
      soup with rye £5
    @ 09:00
    ~Ham~ Chicken and egg
      pie with peas £7
    Leek and bean
      ~soup~ stew with rye £5
    @ 10:00
    ~Ham~ ~Chicken~ ~and~ ~egg~
      ~pie~ ~with~ ~peas~ ~£7~
    Leek and bean
      ~soup~ stew with rye £5

    """
  with_tool(() => { expect boards_of(input, "--wrap 16") == boards })
}

test "--wrap is from 10 to 200" with scenarios {
  (wrap, exit_code) = each(("9", 2), ("10", 0), ("200", 0), ("201", 2), ("wide", 2))
  with_tool(() => {
    expect run_command("menu --wrap {wrap}").exit_code == exit_code
  })
}
