// Reports on the time while components are switched off, and the names that --without takes.
import server/scenarios { CommandResult }
import ./document { Document }
import ./findings { Findings }
import ./main { expect_report, refused, run_tool }
import ./report

test "a double failure becomes a single while its other half is switched off" with scenarios {
  input = `
    |--[Feed A]--[UPS A]--|
    |--[Feed B]--[UPS B]--|
    Feed A = 0.001
    UPS A = 0
    Feed B = 0.002
    UPS B = 5e-4
    `

  stdout = `
    4 components, drawn as 4 blocks

    Switched off for maintenance: [UPS A]

    Single failures that stop the service: 2
      2e-3  [Feed B]
      5e-4  [UPS B]

    Double failures that stop the service: none

    Components that make no difference to the service: [Feed A]

    Availability: 99.7501%
    Chance of being down: 2.499e-3

    `

  expect run_tool("--without 'UPS A' hall.txt", files: [("hall.txt", input)])
    == CommandResult { stdout }
}

test "what's switched off is named, and the rest of the report is about the others" {
  input = Document.read("|-[A]-[B]-|\n|-[C]-----|\n|-[D]-----|\nA = 0\nB = 0.1\nC = 0.2\nD = 1")
  expect report.write(Findings(input, 2, switched_off: component_set.of([3, 0]))) == `
    4 components, drawn as 4 blocks

    Switched off for maintenance: [A], [D]

    Single failures that stop the service: 1
      2e-1  [C]

    Double failures that stop the service: none

    Components that make no difference to the service: [B]

    Availability: 80%
    Chance of being down: 2e-1

    `
}

test "a group goes on without its switched-off branches, whatever their chances" with scenarios {
  input = `
    |--{--[C1]--}2/5--|
    |  {--[C2]--}     |
    |  {--[C3]--}     |
    |  {--[C4]--}     |
    |  {--[C5]--}     |
    [C1], [C2], [C3], [C4], [C5] need [Water]
    C1 = 0.5
    C2 = 0.1
    C3 = 0.5
    C4 = 0.2
    C5 = 0.3
    Water = 0.001
    `

  stdout = `
    5 components, drawn as 5 blocks, and 1 not drawn
      [Water] takes down [C1], [C2], [C3], [C4], [C5]

    Switched off for maintenance: [C1], [C3]

    Single failures that stop the service: 1
      1e-3  [Water]

    Double failures that stop the service: 3
      6e-2  [C4] + [C5]
      3e-2  [C2] + [C5]
      2e-2  [C2] + [C4]

    Availability: 90.109%
    Chance of being down: 9.891e-2

    `

  expect_report(input, stdout, "--without C3 --without C1")
}

test "--up-to counts only the components that aren't switched off" with scenarios {
  input = `
    |--[A]--|
    |--[B]--|
    |--[C]--|
    [C] needs [X] or [Y]
    `

  stdout = `
    3 components, drawn as 3 blocks, and 2 not drawn
      [X] takes down nothing by itself
      [Y] takes down nothing by itself

    Switched off for maintenance: [A]

    Single failures that stop the service: none

    Double failures that stop the service: 1
      [B] + [C]

    Triple failures that stop the service: 1 (not listed)

    Availability: unknown, as no failure chances were supplied

    `

  expect_report(input, stdout, "--up-to 2 --without A")
}

test "a switched-off component isn't said to make no difference" with scenarios {
  input = `
    |--[Main]-----------|
    |--[Main]--[Spare]--|
    `

  stdout = `
    2 components, drawn as 3 blocks
      [Main] is drawn 2 times, at 1:4, 2:4

    Switched off for maintenance: [Spare]

    Single failures that stop the service: 1
      [Main]

    Double failures that stop the service: none

    Availability: unknown, as no failure chances were supplied

    `

  expect_report(input, stdout, "--without Spare")
}

test "work that stops the service by itself still gets a report, and exit code 0" with scenarios {
  input = "|--[Gen A]--|\n|--[Gen B]--|\n[Gen A], [Gen B] need [Tank]\n"
  stdout = `
    2 components, drawn as 2 blocks, and 1 not drawn
      [Tank] takes down [Gen A], [Gen B]

    Switched off for maintenance: [Tank]

    The service is down for as long as the work lasts, even if nothing fails.

    Availability: 0%
    Chance of being down: 1

    `

  expect_report(input, stdout, "--without Tank")
}

test "work that stops the service by itself is never reported as having no fatal failures" {
  chances = each("", "A = 0\nB = 0.1\nTank = 0")
  input = Document.read("|-[A]-|\n|-[B]-|\n[A], [B] need [Tank]\n{chances}")
  (switched_off, listed) =
    each((component_set.of([0, 1]), "[A], [B]"), (component_set.of([2]), "[Tank]"))
  expect report.write(Findings(input, 24, switched_off)) == """
    2 components, drawn as 2 blocks, and 1 not drawn
      [Tank] takes down [A], [B]

    Switched off for maintenance: {listed}

    The service is down for as long as the work lasts, even if nothing fails.

    Availability: 0%
    Chance of being down: 1

    """
}

test "a switched-off name is matched as in a chance, and a repeat is harmless" with scenarios {
  input = `
    |--[Feed A]--[P1]--|
    |--[Feed A]--[P2]--|
    |--[Diesel]--[P3]--|
    `

  stdout = `
    5 components, drawn as 6 blocks
      [Feed A] is drawn 2 times, at 1:4, 2:4

    Switched off for maintenance: [Feed A]

    Single failures that stop the service: 2
      [Diesel]
      [P3]

    Double failures that stop the service: none

    Components that make no difference to the service: [P1], [P2]

    Availability: unknown, as no failure chances were supplied

    `

  expect_report(input, stdout, "--without '[feed a]' --without ' FEED  A '")
}

test "any component can be switched off, drawn or not, and whatever its name" with scenarios {
  input = "|-[A]-|\n|-[B]-|\n[A] needs [-ve Bus, #1]"
  name = each("-ve Bus, #1", " [ -VE\u{a0}bus,  #1 ] ", "\u{2013}ve Bus, #1")
  expect run_tool("--without '{name}'", input).stdout
    .contains("maintenance: [-ve Bus, #1]\n\nSingle failures that stop the service: 1\n  [B]\n")
}

test "a name that isn't a component's is refused, even a close one" with scenarios {
  input = "|--[Feed A]--[UPS A]--|\n|--[Feed B]--[UPS B]--|\n"
  name = each("UPS-B", "UPSB", "UPS \u{412}", "[ups  c]", "UPS", "UPS A, UPS B", "", "[]")
  expect run_tool("--without 'UPS A' --without '{name}' --without Diesel", input)
    == refused(2, "--without: the file has no component named \"{name}\"")
}

test "the file is checked first, and a switched-off component still needs a chance" with scenarios {
  input = `
    |--[Feed A]--[UPS A]--|
    |--[Feed B]--[UPS B]--|
    Feed A = 0.001
    Feed B = 0.002
    UPS B = 5e-4
    `

  expect run_tool("--without Diesel --without 'UPS A'", input)
    == refused(1, "line 1, column 14: [UPS A] has no chance of failure, though other components do")
}

test "the help describes --without" with scenarios {
  expect run_tool("--help").stdout.lines().any(line => {
    line.contains("--without NAME") and line.contains("maintenance")
  })
}
