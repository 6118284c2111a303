// The command itself: its files, its options and its exit codes. These tests run the real main on a
// simulated machine, and so do those in other files that use the `pub` helpers here.
import server/scenarios { CommandResult, run_command, start_command, write_file }

const recipes = """
  recipe fig jam
    makes 4 jars
    figs: 2 kg
    lemons: 1/2
    syrup: 1 1/2 cups
      makes 1 kg
      sugar: 700 g
    > Simmer until thick.
  conversions
    syrup: 3 cups = 1 kg
  """

const season = """
  want
    fig jam: 10 jars
    syrup: 1 cup
  stock
    sugar: 500 g
    fig jam: 1 jar
  """

pub fn with_tool(scene: fn()) {
  scenarios.run(main, autostart: false, files: [("recipes", recipes), ("season", season)], scene)
}

pub fn expect_page(text: Str, expected: Str, options: Str = "") {
  with_tool(() => {
    write_file("book.txt", text)
    expect run_command("{options} book.txt".trim()) == CommandResult { stdout: expected }
  })
}

pub fn expect_mistake(text: Str, message: Str) {
  with_tool(() => {
    write_file("book.txt", text)
    expect run_command("book.txt") == CommandResult { exit_code: 1, stderr: "mouneh: {message}\n" }
  })
}

test "prints the working order, the shopping list and the leftovers" with scenarios {
  expected = """
    WORKING ORDER

    1. syrup: 2 batches, making 2 kg
       (1 cup for the shelf, 4 1/2 cups for fig jam)
       sugar  1.4 kg

    2. fig jam: 3 batches, making 12 jars
       (10 jars for the shelf; 1 jar in stock)
       figs    6 kg
       lemons  1 1/2
       syrup   4 1/2 cups
       > Simmer until thick.

    SHOPPING LIST

    figs    6 kg
    lemons  1 1/2
    sugar   900 g  (1.4 kg needed, 500 g in stock)

    LEFTOVERS

    fig jam  3 jars
    syrup    about 166 g

    """
  with_tool(() => {
    expect run_command("recipes season") == CommandResult { stdout: expected }
    expect run_command("season recipes") == CommandResult { stdout: expected }
    expect run_command("--exact recipes season").stdout.ends_with("syrup    1/6 kg\n")
  })
}

test "a mistake prints its place, and no plan" with scenarios {
  with_tool(() => {
    expect run_command("season")
      == CommandResult { exit_code: 1, stderr: "mouneh: season:2: there's no recipe for fig jam\n" }
  })
}

test "a line that can't be understood stops the plan, wherever it's put" with scenarios {
  (file, contents) = each(("recipes", recipes), ("season", season))
  nonsense = each("salt to taste", "salt: plenty", "salt: 1,5 kg", ": 1 kg")
  with_tool(() => {
    lines = contents.lines()
    for at, line in lines {
      indent = line[..line.size - line.trim_start().size]
      var damaged: List<Text> = lines.map(kept => "{kept}")
      damaged.insert(at, indent + nonsense)
      write_file(file, damaged.join("\n"))

      outcome = run_command("recipes season")
      expect outcome.exit_code == 1 and outcome.stdout == ""
      expect outcome.stderr.starts_with("mouneh: {file}:{at + 1}: ")
    }
  })
}

test "a wrong command line or an unreadable file exits with 2" with scenarios {
  with_tool(() => {
    expect run_command("recipes x")
      == CommandResult { exit_code: 2, stderr: "mouneh: x: no such file or folder\n" }
    write_file("latin", [u8(0xe9)])
    expect run_command("latin").exit_code == 2
    expect run_command("").exit_code == 2
    expect run_command("--help").stdout.contains("usage")
  })
}

test "a file that's named twice is refused, but two that read alike both count" with scenarios {
  with_tool(() => {
    again = each("season", "./season")
    expect run_command("season recipes {again}")
      == CommandResult { exit_code: 2, stderr: "mouneh: {again}: this file is named twice\n" }

    write_file("cellar", "stock\n  sugar: 100 g")
    write_file("attic", "stock\n  sugar: 100 g")
    expect run_command("recipes season cellar attic").stdout.contains("700 g in stock")
  })
}

test "a lone file that's named twice is refused too" with scenarios {
  with_tool(() => {
    write_file(
      "fall.txt",
      "recipe fig jam\n  makes 2 jars\n  sugar: 700 g\nwant\n  fig jam: 2 jars\n"
        + "stock\n  sugar: 500 g\n",
    )
    expect run_command("fall.txt ./fall.txt")
      == CommandResult { exit_code: 2, stderr: "mouneh: ./fall.txt: this file is named twice\n" }
  })
}

test "a reader that goes away ends the tool with 141" with scenarios {
  with_tool(() => {
    process = start_command("recipes season")
    process.close_output()
    expect process.wait_for_exit(1m) == 141
  })
}

const dates = """
  recipe candied figs
    makes 1 jar
    takes 3 days
    syrup: 1 cup
  want
    candied figs: 1 jar
  calendar
    from 2027-09-01
    on Sat Sun
  market
    figs: 2027-09-10 to 2027-09-30
  """

const packets = "packets\n  figs: 1/3 lb\n  sugar: 1 kg\n  lemons: 4\n"

// Changes one byte of a valid input, or cuts it off there.
test "damaged input gives a plan or a problem, and never a panic" (position: u16, new_byte: u8?) {
  var input = concat([recipes, "\n", season, "\n", each("", packets), each("", dates)])
  index = Int(position) % input.size
  if new_byte is some(byte) { input[index] = byte } else { input.truncate(index) }
  page = page_for([("f", input.utf8_lossy())], :kitchen) catch problem {
    expect problem.place.line >= 1
    return
  }

  expect page.contains("LEFTOVERS")
}
