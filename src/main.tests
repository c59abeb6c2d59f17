// The command itself: its input, its options, its messages and its exit codes. The helpers run the
// real main on a simulated machine, and other files use them for their own rules.
import server/scenarios { CommandResult, run_command }

const bridge = `
  # A bridge, with one feed behind both sides
  |-[Feed]-[A]-+-[B]-|
  |            |     |
  |           [T]    |
  |            |     |
  |-[feed]-[C]-+-[D]-|
  `

const bridge_start = `
  6 components, drawn as 7 blocks
    [Feed] is drawn 2 times, at 2:3, 6:3

  Single failures that stop the service: 1
    [Feed]

  Double failures that stop the service: 2
    [A] + [C]
    [B] + [D]

  Triple failures that stop the service: 2
  `

pub const no_availability = "\nAvailability: unknown, as no failure chances were supplied\n"

pub fn run_tool(arguments: Str, input: [u8] = [], files: [(Str, [u8])] = []) -> CommandResult {
  var ran = CommandResult {}
  scenarios.run(main, autostart: false, files: files, () => {
    ran = run_command(arguments, input: input)
  })

  ran
}

pub fn expect_report(input: Str, stdout: Str, arguments: Str = "") {
  expect run_tool(arguments, input) == CommandResult { exit_code: 0, stdout }
}

// The file is refused, with a message that has this start.
pub fn expect_mistake(input: Str, start: Str) {
  ran = run_tool("", input)
  expect (ran.exit_code, ran.stdout) == (1, "")
  expect ran.stderr.starts_with("cutsets: {start}")
}

pub fn refused(exit_code: u8, message: Str) -> CommandResult {
  CommandResult { exit_code, stderr: "cutsets: {message}\n" }
}

test "a drawing is read from a file or from standard input" with scenarios {
  expected = CommandResult {
    stdout: "{bridge_start}\n  [A] + [T] + [D]\n  [B] + [T] + [C]\n{no_availability}",
  }

  expect run_tool("bridge", files: [("bridge", bridge)]) == expected
  expect run_tool("", bridge) == expected
  expect run_tool("-", "\u{feff}{bridge.replace("\n", " \r\n")}") == expected
}

test "larger combinations can be left as a count, but not singles or doubles" with scenarios {
  expect run_tool("bridge --up-to 2", files: [("bridge", bridge)])
    == CommandResult { stdout: "{bridge_start} (not listed)\n{no_availability}" }
  expect run_tool("bridge --up-to 1", files: [("bridge", bridge)]).exit_code == 2
}

test "the report says when there are no doubles, and names what makes no difference"
    with scenarios {
  stdout = `
    2 components, drawn as 3 blocks
      [A] is drawn 2 times, at 1:3, 2:3

    Single failures that stop the service: 1
      [A]

    Double failures that stop the service: none

    Components that make no difference to the service: [B]

    Availability: unknown, as no failure chances were supplied

    `

  expect_report("|-[A]-----|\n|-[A]-[B]-|", stdout)
}

test "with chances, the likeliest come first and the availability is rounded down" with scenarios {
  input = `
    |-[S]-{-[A]-}---|
    |     {-[B]-}   |
    |     {-[C]-}   |
    S = 0
    A = 0.011
    B = 0.0123
    C = 10%
    `

  // The exact chance of being down is 0.00243824.
  stdout = `
    4 components, drawn as 4 blocks

    Single failures that stop the service: 1
      0  [S]

    Double failures that stop the service: 3
      1.23e-3   [B] + [C]
      1.1e-3    [A] + [C]
      1.353e-4  [A] + [B]

    Availability: 99.7561%
    Chance of being down: 2.439e-3

    `

  expect_report(input, stdout)
}

test "bad input gives a message and no report" with scenarios {
  expect run_tool("", "# note\n\n|-[A]- -|")
    == refused(1, "line 3, column 6: this wire has a loose end (wires turn and join only at a +)")
  expect run_tool("", "") == refused(1, "there's no drawing, such as |--[Feed]--[Pump]--|")
  expect run_tool("nowhere") == refused(2, "\"nowhere\": no such file or folder")
  expect run_tool("binary", files: [("binary", [u8(0xff)])])
    == refused(1, "line 1, column 1: the input isn't UTF-8 text")
}

test "each mistake is named, with its place" with scenarios {
  (input, start) = each(
    ("# feeds\r|-[A]-|\n|-[B]-|", "line 1, column 8: a line has to end with LF"),
    ("|-\t-|", "line 1, column 3: a tab"),
    ("|-[电]-x-|", "line 1, column 8: 'x' (U+0078) isn't a wire"),
    ("|-\u{1b}-|", `line 1, column 3: '\x1b' (U+001B) isn't a wire`),
    ("|-[A-|", "line 1, column 3: this block has no ]"),
    ("|-[ ]-|", "line 1, column 3: a name can't be blank"),
    ("|-[A]-[\u{410}]-|", "line 1, column 7: this name looks like [A] at 1:3, but has other"),
    ("|-[A]-", "line 1, column 6: the leftmost and rightmost columns are the rails"),
    ("|-[A]-+|\n|-[B]-+|", "line 1, column 7: this + may or may not join what's beside it"),
    ("|-[A]-+-|", "line 1, column 7: this + joins nothing above or below"),
    ("|-[A] |", "line 1, column 3: a block needs two wires"),
    (
      "|{List.filled_by(25, at => "[{at + 10}]").join("")}|",
      "line 1, column 98: a drawing can have at most 24",
    ),
    ("| \{-[A]-}1/1-|", "line 1, column 5: this is on no path"),
    ("|-[A]-|\n|-----|", "bare wire joins the rails"),
    ("|-\{-[A]-|", "line 1, column 3: a group is a column of \{"),
    ("|-\{-[A]-}2/1-|", "line 1, column 9: write how many branches are enough"),
    (
      "|-[F]-\{-[A]-}1/2-|\n|-[G]-\{-[B]-}    |",
      "line 2, column 7: separate wires enter this group",
    ),
    (
      "|-[X]---+          |\n|-[S]-\{-+-[A]-}1/1-|",
      "line 2, column 7: a path from outside gets to this \{ from the right",
    ),
    ("|-\{-[A]-} |", "line 1, column 9: exactly one wire has to leave"),
    ("|-\{-[A]-}-|", "line 1, column 9: this group has 1 branch, not 3"),
    (
      "|-\{-[A]-+-}-|\n| \{-[B]-+-} |\n| \{-[C]---} |",
      "line 1, column 11: two of this group's branches are joined",
    ),
    (
      "|-\{-[A]-+-----}2/2-|\n| \{     +-[B]-}    |",
      "line 1, column 15: this branch leads on to another",
    ),
    ("|-[A]-|\n[A] needs B", "line 2, column 11: expected a need such as"),
    (
      "|-[A]-|\n[A] needs [B] or [C] and [D]",
      "line 2, column 22: a need can't mix 'and' with 'or'",
    ),
    (
      "|--[Gen A]--|\n|--[Gen B]--|\n[Gen A], [Gem B] need [Tank]\n",
      "line 3, column 10: [Gem B] isn't in the drawing, and nothing needs it",
    ),
    (
      "|--[Gen A]--|\n|--[Gen B]--|\n[Gen A] needs [Tank 1]\n[Gen B] needs [Tank-01]\n",
      "line 4, column 15: this name looks like [Tank 1] at 3:15",
    ),
    (
      "|--[Gen A]--|\n|--[Gen B]--|\n[Gen A] needs [Fuel Pump]\n[Fuel Pump] needs [Board]\n"
        + "[Board] needs [Utility] or [Gen A]\n[Gen B] needs [Fuel Pump]\n",
      "line 5, column 1: this line makes [Board] need itself",
    ),
    ("|-[A]-|\nA = 2", "line 2, column 1: expected a chance from 0 to 1"),
    ("|-[A]-|\nB = 1", "line 2, column 1: [B] isn't in the drawing"),
    ("|-[A]-|\nA = 1\na = 1", "line 3, column 1: [a] already has a chance"),
    ("|-[A]-[B]-|\nA = 1", "line 1, column 7: [B] has no chance of failure"),
  )

  expect_mistake(input, start)
}

test "of two mistakes, the same one is always named" with scenarios {
  joined = "|-\{-[A]-+-}2/2-|\n| \{-[B]-+-}    |"
  tied = "|-\{-[A]-+-----}2/2-|\n| \{     +-[B]-}    |"
  (input, start) = each(
    // Joined rails and separate feeds come ahead of any name.
    ("|-[A1][A 1]-|\n|-----------|", "bare wire joins the rails"),
    ("|-[A1]-\{-[A 1]-}1/2-|\n|-[G]--\{-[B]---}    |", "line 2, column 8: separate wires"),

    // Each block's name and then its wires are checked, before the next block's.
    ("|-[A1] |\n|-[A 1]|", "line 1, column 3: a block needs two wires"),
    ("|-[A1]-|\n|[A 1] |", "line 2, column 2: this name looks like"),

    // The brackets come next, and then the needs.
    ("|-\{-[A1][A 1]-|", "line 1, column 9: this name looks like"),
    ("{joined}\n[A] needs [A]", "line 1, column 11: two of this group's branches are joined"),
    ("|  |\n[A] needs [B]", "there's no drawing"),
    ("|-[A]-|\n[A] needs [A]\n[X] needs [A]", "line 3, column 1: [X] isn't in the drawing"),

    // Then come the paths, and last of all the chances.
    ("| \{-[A]-}1/1-|\n[A] needs [A]", "line 2, column 1: this line makes [A] need itself"),
    ("{tied}\n[A] needs [A]", "line 3, column 1: this line makes [A] need itself"),
    ("{tied}\n|  \{-[C]-}1/1------|", "line 3, column 6: this is on no path"),
    ("{tied}\n|--\{-----}1/1------|", "line 1, column 15: this branch leads on to another"),
    ("|-\{-[A]-}1/2-|\n| \{-----}    |\nB = 1", "bare wire joins the rails"),
  )

  expect_mistake(input, start)
}

test "a file in another encoding is refused at its first odd byte" with scenarios {
  expect run_tool("", concat(["# é\n|-[电 G", [u8(0xe9)], "n]-|"]))
    == refused(1, "line 2, column 8: the input isn't UTF-8 text")
}

test "the first line counts undrawn components apart, and they can stop the service"
    with scenarios {
  report = run_tool("", "|-[A]-[A]-|\n[A] needs [B]").stdout
  expect report.starts_with("1 component, drawn as 2 blocks, and 1 not drawn\n")
  expect report.contains("Single failures that stop the service: 2\n  [A]\n  [B]\n")
}

test "a double failure becomes a single while its other half is switched off" with scenarios {
  input = `
    |--[Feed A]--[UPS A]--|
    |--[Feed B]--[UPS B]--|
    Feed A = 0.001
    UPS A = 0
    Feed B = 0.002
    UPS B = 5e-4
    `

  stdout = `
    4 components, drawn as 4 blocks

    Switched off for maintenance: [UPS A]

    Single failures that stop the service: 2
      2e-3  [Feed B]
      5e-4  [UPS B]

    Double failures that stop the service: none

    Components that make no difference to the service: [Feed A]

    Availability: 99.7501%
    Chance of being down: 2.499e-3

    `

  expect run_tool("--without 'UPS A' hall.txt", files: [("hall.txt", input)])
    == CommandResult { stdout }
}

test "a switched-off name is matched as in a chance, and a repeat is harmless" with scenarios {
  input = `
    |--[Feed A]--[P1]--|
    |--[Feed A]--[P2]--|
    |--[Diesel]--[P3]--|
    `

  stdout = `
    5 components, drawn as 6 blocks
      [Feed A] is drawn 2 times, at 1:4, 2:4

    Switched off for maintenance: [Feed A]

    Single failures that stop the service: 2
      [Diesel]
      [P3]

    Double failures that stop the service: none

    Components that make no difference to the service: [P1], [P2]

    Availability: unknown, as no failure chances were supplied

    `

  expect_report(input, stdout, "--without '[feed a]' --without ' FEED  A '")
}

test "a group goes on without its switched-off branches, whatever their chances" with scenarios {
  input = `
    |--{--[C1]--}2/5--|
    |  {--[C2]--}     |
    |  {--[C3]--}     |
    |  {--[C4]--}     |
    |  {--[C5]--}     |
    [C1], [C2], [C3], [C4], [C5] need [Water]
    C1 = 0.5
    C2 = 0.1
    C3 = 0.5
    C4 = 0.2
    C5 = 0.3
    Water = 0.001
    `

  stdout = `
    5 components, drawn as 5 blocks, and 1 not drawn
      [Water] takes down [C1], [C2], [C3], [C4], [C5]

    Switched off for maintenance: [C1], [C3]

    Single failures that stop the service: 1
      1e-3  [Water]

    Double failures that stop the service: 3
      6e-2  [C4] + [C5]
      3e-2  [C2] + [C5]
      2e-2  [C2] + [C4]

    Availability: 90.109%
    Chance of being down: 9.891e-2

    `

  expect_report(input, stdout, "--without C3 --without C1")
}

test "--up-to counts only the components that aren't switched off" with scenarios {
  input = `
    |--[A]--|
    |--[B]--|
    |--[C]--|
    [C] needs [X] or [Y]
    `

  stdout = `
    3 components, drawn as 3 blocks, and 2 not drawn
      [X] takes down nothing by itself
      [Y] takes down nothing by itself

    Switched off for maintenance: [A]

    Single failures that stop the service: none

    Double failures that stop the service: 1
      [B] + [C]

    Triple failures that stop the service: 1 (not listed)

    Availability: unknown, as no failure chances were supplied

    `

  expect_report(input, stdout, "--up-to 2 --without A")
}

test "a switched-off component isn't said to make no difference" with scenarios {
  input = `
    |--[Main]-----------|
    |--[Main]--[Spare]--|
    `

  stdout = `
    2 components, drawn as 3 blocks
      [Main] is drawn 2 times, at 1:4, 2:4

    Switched off for maintenance: [Spare]

    Single failures that stop the service: 1
      [Main]

    Double failures that stop the service: none

    Availability: unknown, as no failure chances were supplied

    `

  expect_report(input, stdout, "--without Spare")
}

test "work that stops the service by itself still gets a report, and exit code 0" with scenarios {
  input = "|--[Gen A]--|\n|--[Gen B]--|\n[Gen A], [Gen B] need [Tank]\n"
  stdout = `
    2 components, drawn as 2 blocks, and 1 not drawn
      [Tank] takes down [Gen A], [Gen B]

    Switched off for maintenance: [Tank]

    The service is down for as long as the work lasts, even if nothing fails.

    Availability: 0%
    Chance of being down: 1

    `

  expect_report(input, stdout, "--without Tank")
}

test "a name that isn't a component's is refused, even a close one" with scenarios {
  input = "|--[Feed A]--[UPS A]--|\n|--[Feed B]--[UPS B]--|\n"
  name = each("UPS-B", "UPSB", "UPS \u{412}", "[ups  c]", "UPS", "UPS A, UPS B", "", "[]")
  expect run_tool("--without 'UPS A' --without '{name}' --without Diesel", input)
    == refused(2, "--without: the file has no component named \"{name}\"")
}

test "the file is checked first, and a switched-off component still needs a chance" with scenarios {
  input = `
    |--[Feed A]--[UPS A]--|
    |--[Feed B]--[UPS B]--|
    Feed A = 0.001
    Feed B = 0.002
    UPS B = 5e-4
    `

  expect run_tool("--without Diesel --without 'UPS A'", input)
    == refused(1, "line 1, column 14: [UPS A] has no chance of failure, though other components do")
}

test "any component can be switched off, drawn or not, and whatever its name" with scenarios {
  input = "|-[A]-|\n|-[B]-|\n[A] needs [-ve Bus, #1]"
  name = each("-ve Bus, #1", " [ -VE\u{a0}bus,  #1 ] ", "\u{2013}ve Bus, #1")
  expect run_tool("--without '{name}'", input).stdout
    .contains("maintenance: [-ve Bus, #1]\n\nSingle failures that stop the service: 1\n  [B]\n")
}

test "the help describes --without" with scenarios {
  expect run_tool("--help").stdout.lines().any(line => {
    line.contains("--without NAME") and line.contains("maintenance")
  })
}
