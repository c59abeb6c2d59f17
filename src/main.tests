// The command itself: its input, its options, its messages and its exit codes. The helpers run the
// real main on a simulated machine, and other files use them for their own rules.
import server/scenarios { CommandResult, run_command }

const bridge = `
  # A bridge, with one feed behind both sides
  |-[Feed]-[A]-+-[B]-|
  |            |     |
  |           [T]    |
  |            |     |
  |-[feed]-[C]-+-[D]-|
  `

const bridge_start = `
  6 components, drawn as 7 blocks
    [Feed] is drawn 2 times, at 2:3, 6:3

  Single failures that stop the service: 1
    [Feed]

  Double failures that stop the service: 2
    [A] + [C]
    [B] + [D]

  Triple failures that stop the service: 2
  `

pub const no_availability = "\nAvailability: unknown, as no failure chances were supplied\n"

pub fn run_tool(arguments: Str, input: [u8] = [], files: [(Str, [u8])] = []) -> CommandResult {
  var ran = CommandResult {}
  scenarios.run(main, autostart: false, files: files, () => {
    ran = run_command(arguments, input: input)
  })

  ran
}

pub fn expect_report(input: Str, stdout: Str, arguments: Str = "") {
  expect run_tool(arguments, input) == CommandResult { exit_code: 0, stdout }
}

// The file is refused, with a message that has this start.
pub fn expect_mistake(input: Str, start: Str) {
  ran = run_tool("", input)
  expect (ran.exit_code, ran.stdout) == (1, "")
  expect ran.stderr.starts_with("cutsets: {start}")
}

pub fn refused(exit_code: u8, message: Str) -> CommandResult {
  CommandResult { exit_code, stderr: "cutsets: {message}\n" }
}

test "a drawing is read from a file or from standard input" with scenarios {
  expected = CommandResult {
    stdout: "{bridge_start}\n  [A] + [T] + [D]\n  [B] + [T] + [C]\n{no_availability}",
  }

  expect run_tool("bridge", files: [("bridge", bridge)]) == expected
  expect run_tool("", bridge) == expected
  expect run_tool("-", "\u{feff}{bridge.replace("\n", " \r\n")}") == expected
}

test "a file can have a byte order mark, CR LF and box-drawing characters" with scenarios {
  trains = `
    # Two trains, with a bus tie
    ├──[Feed A]──┬──[UPS A]──┤
    │            │           │
    │          [Tie]         │
    │            │           │
    ├──[Feed B]──┴──[UPS B]──┤
    Feed A = 1%
    Feed B = 2%
    UPS A = 0.001
    UPS B = 1e-3
    Tie = 0.5%
    `

  stdout = `
    5 components, drawn as 5 blocks

    Single failures that stop the service: none

    Double failures that stop the service: 2
      2e-4  [Feed A] + [Feed B]
      1e-6  [UPS A] + [UPS B]

    Triple failures that stop the service: 2
      1e-7  [UPS A] + [Tie] + [Feed B]
      5e-8  [Feed A] + [Tie] + [UPS B]

    Availability: 99.97988%
    Chance of being down: 2.012e-4

    `

  saved = "\u{feff}{trains.replace("\n", "\r\n")}\r\n"
  expect run_tool("trains.txt", files: [("trains.txt", saved)]) == CommandResult { stdout }
}

test "larger combinations can be left as a count, but not singles or doubles" with scenarios {
  expect run_tool("bridge --up-to 2", files: [("bridge", bridge)])
    == CommandResult { stdout: "{bridge_start} (not listed)\n{no_availability}" }
  expect run_tool("bridge --up-to 1", files: [("bridge", bridge)]).exit_code == 2

  ran = run_tool("--up-to 1", "|--[A]--|\n|--[B]--|\n")
  expect (ran.exit_code, ran.stdout) == (2, "") and ran.stderr.contains("--up-to")
}

test "bad input gives a message and no report" with scenarios {
  expect run_tool("", "# note\n\n|-[A]- -|")
    == refused(1, "line 3, column 6: this wire has a loose end (wires turn and join only at a +)")
  expect run_tool("", "") == refused(1, "there's no drawing, such as |--[Feed]--[Pump]--|")
  expect run_tool("nowhere") == refused(2, "\"nowhere\": no such file or folder")
  expect run_tool("binary", files: [("binary", [u8(0xff)])])
    == refused(1, "line 1, column 1: the input isn't UTF-8 text")
}

test "each mistake is named, with its place" with scenarios {
  (input, start) = each(
    ("# feeds\r|-[A]-|\n|-[B]-|", "line 1, column 8: a line has to end with LF"),
    ("|-\t-|", "line 1, column 3: a tab"),
    ("|-[电]-x-|", "line 1, column 8: 'x' (U+0078) isn't a wire"),
    ("|-\u{1b}-|", `line 1, column 3: '\x1b' (U+001B) isn't a wire`),
    ("|-[A-|", "line 1, column 3: this block has no ]"),
    ("|-[ ]-|", "line 1, column 3: a name can't be blank"),
    ("|-[A]-[\u{410}]-|", "line 1, column 7: this name looks like [A] at 1:3, but has other"),
    ("|-[A]-", "line 1, column 6: the leftmost and rightmost columns are the rails"),
    ("|-[A]-+|\n|-[B]-+|", "line 1, column 7: this + may or may not join what's beside it"),
    ("|-[A]-+-|", "line 1, column 7: this + joins nothing above or below"),
    ("|-[A] |", "line 1, column 3: a block needs two wires"),
    (
      "|{List.filled_by(25, at => "[{at + 10}]").join("")}|",
      "line 1, column 98: a drawing can have at most 24",
    ),
    ("| \{-[A]-}1/1-|", "line 1, column 5: this is on no path"),
    ("|-[A]-|\n|-----|", "bare wire joins the rails"),
    ("|-\{-[A]-|", "line 1, column 3: a group is a column of \{"),
    ("|-\{-[A]-}2/1-|", "line 1, column 9: write how many branches are enough"),
    (
      "|-[F]-\{-[A]-}1/2-|\n|-[G]-\{-[B]-}    |",
      "line 2, column 7: separate wires enter this group",
    ),
    (
      "|-[X]---+          |\n|-[S]-\{-+-[A]-}1/1-|",
      "line 2, column 7: a path from outside gets to this \{ from the right",
    ),
    ("|-\{-[A]-} |", "line 1, column 9: exactly one wire has to leave"),
    ("|-\{-[A]-}-|", "line 1, column 9: this group has 1 branch, not 3"),
    (
      "|-\{-[A]-+-}-|\n| \{-[B]-+-} |\n| \{-[C]---} |",
      "line 1, column 11: two of this group's branches are joined",
    ),
    (
      "|-\{-[A]-+-----}2/2-|\n| \{     +-[B]-}    |",
      "line 1, column 15: this branch leads on to another",
    ),
    ("|-[A]-|\n[A] needs B", "line 2, column 11: expected a need such as"),
    (
      "|-[A]-|\n[A] needs [B] or [C] and [D]",
      "line 2, column 22: a need can't mix 'and' with 'or'",
    ),
    (
      "|--[Gen A]--|\n|--[Gen B]--|\n[Gen A], [Gem B] need [Tank]\n",
      "line 3, column 10: [Gem B] isn't in the drawing, and nothing needs it",
    ),
    (
      "|--[Gen A]--|\n|--[Gen B]--|\n[Gen A] needs [Tank 1]\n[Gen B] needs [Tank-01]\n",
      "line 4, column 15: this name looks like [Tank 1] at 3:15",
    ),
    (
      "|--[Gen A]--|\n|--[Gen B]--|\n[Gen A] needs [Fuel Pump]\n[Fuel Pump] needs [Board]\n"
        + "[Board] needs [Utility] or [Gen A]\n[Gen B] needs [Fuel Pump]\n",
      "line 5, column 1: this line makes [Board] need itself",
    ),
    ("|-[A]-|\nA = 2", "line 2, column 1: expected a chance from 0 to 1"),
    ("|-[A]-|\nB = 1", "line 2, column 1: [B] isn't in the drawing"),
    ("|-[A]-|\nA = 1\na = 1", "line 3, column 1: [a] already has a chance"),
    ("|-[A]-[B]-|\nA = 1", "line 1, column 7: [B] has no chance of failure"),
  )

  expect_mistake(input, start)
}

test "of two mistakes, the same one is always named" with scenarios {
  joined = "|-\{-[A]-+-}2/2-|\n| \{-[B]-+-}    |"
  tied = "|-\{-[A]-+-----}2/2-|\n| \{     +-[B]-}    |"
  (input, start) = each(
    // Joined rails and separate feeds come ahead of any name.
    ("|-[A1][A 1]-|\n|-----------|", "bare wire joins the rails"),
    ("|-[A1]-\{-[A 1]-}1/2-|\n|-[G]--\{-[B]---}    |", "line 2, column 8: separate wires"),

    // Each block's name and then its wires are checked, before the next block's.
    ("|-[A1] |\n|-[A 1]|", "line 1, column 3: a block needs two wires"),
    ("|-[A1]-|\n|[A 1] |", "line 2, column 2: this name looks like"),

    // The brackets come next, and then the needs.
    ("|-\{-[A1][A 1]-|", "line 1, column 9: this name looks like"),
    ("{joined}\n[A] needs [A]", "line 1, column 11: two of this group's branches are joined"),
    ("|  |\n[A] needs [B]", "there's no drawing"),
    ("|-[A]-|\n[A] needs [A]\n[X] needs [A]", "line 3, column 1: [X] isn't in the drawing"),

    // Then come the paths, and last of all the chances.
    ("| \{-[A]-}1/1-|\n[A] needs [A]", "line 2, column 1: this line makes [A] need itself"),
    ("{tied}\n[A] needs [A]", "line 3, column 1: this line makes [A] need itself"),
    ("{tied}\n|  \{-[C]-}1/1------|", "line 3, column 6: this is on no path"),
    ("{tied}\n|--\{-----}1/1------|", "line 1, column 15: this branch leads on to another"),
    ("|-\{-[A]-}1/2-|\n| \{-----}    |\nB = 1", "bare wire joins the rails"),
  )

  expect_mistake(input, start)
}

test "a file in another encoding is refused at its first odd byte" with scenarios {
  expect run_tool("", concat(["# é\n|-[电 G", [u8(0xe9)], "n]-|"]))
    == refused(1, "line 2, column 8: the input isn't UTF-8 text")
}
