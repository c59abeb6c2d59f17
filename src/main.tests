// These tests run the real main on a simulated machine.
import server/scenarios { CommandResult, run_command }

const bridge = `
  # A bridge, with one feed behind both sides
  |-[Feed]-[A]-+-[B]-|
  |            |     |
  |           [T]    |
  |            |     |
  |-[feed]-[C]-+-[D]-|
  `

const bridge_start = `
  6 components, drawn as 7 blocks
    [Feed] is drawn 2 times, at 2:3, 6:3

  Single failures that stop the service: 1
    [Feed]

  Double failures that stop the service: 2
    [A] + [C]
    [B] + [D]

  Triple failures that stop the service: 2
  `

const no_availability = "\nAvailability: unknown, as no failure chances were supplied\n"

fn with_tool(scene: fn()) {
  scenarios.run(main, autostart: false, files: [("bridge", bridge)], scene)
}

fn refused(exit_code: u8, message: Str) -> CommandResult {
  CommandResult { exit_code, stderr: "cutsets: {message}\n" }
}

test "a drawing is read from a file or from standard input" with scenarios {
  expected = CommandResult {
    stdout: "{bridge_start}\n  [A] + [T] + [D]\n  [B] + [T] + [C]\n{no_availability}",
  }

  with_tool(() => {
    expect run_command("bridge") == expected
    expect run_command("", input: bridge) == expected
    expect run_command("-", input: "\u{feff}{bridge.replace("\n", " \r\n")}") == expected
  })
}

test "larger combinations can be left as a count, but not singles or doubles" with scenarios {
  with_tool(() => {
    expect run_command("bridge --up-to 2")
      == CommandResult { stdout: "{bridge_start} (not listed)\n{no_availability}" }
    expect run_command("bridge --up-to 1").exit_code == 2
  })
}

test "the report says when there are no doubles, and names what makes no difference"
    with scenarios {
  with_tool(() => {
    expect run_command("", input: "|-[A]-----|\n|-[A]-[B]-|").stdout == `
      2 components, drawn as 3 blocks
        [A] is drawn 2 times, at 1:3, 2:3

      Single failures that stop the service: 1
        [A]

      Double failures that stop the service: none

      Components that make no difference to the service: [B]

      Availability: unknown, as no failure chances were supplied

      `
  })
}

test "with chances, the likeliest come first and the availability is rounded down" with scenarios {
  input = `
    |-[S]-{-[A]-}---|
    |     {-[B]-}   |
    |     {-[C]-}   |
    S = 0
    A = 0.011
    B = 0.0123
    C = 10%
    `

  // The exact chance of being down is 0.00243824.
  with_tool(() => {
    expect run_command("", input: input).stdout == `
      4 components, drawn as 4 blocks

      Single failures that stop the service: 1
        0  [S]

      Double failures that stop the service: 3
        1.23e-3   [B] + [C]
        1.1e-3    [A] + [C]
        1.353e-4  [A] + [B]

      Availability: 99.7561%
      Chance of being down: 2.439e-3

      `
  })
}

test "bad input gives a message and no report" with scenarios {
  with_tool(() => {
    expect run_command("", input: "# note\n\n|-[A]- -|")
      == refused(1, "line 3, column 6: this wire has a loose end (wires turn and join only at a +)")
    expect run_command("", input: "")
      == refused(1, "there's no drawing, such as |--[Feed]--[Pump]--|")
    expect run_command("nowhere") == refused(2, "\"nowhere\": no such file or folder")

    scenarios.write_file("binary", [u8(0xff)])
    expect run_command("binary") == refused(1, "the input isn't UTF-8 text")
  })
}
