// The report's paragraphs, and the order of its lines.
import server/scenarios
import ./main { expect_report, run_tool }

test "the first line counts undrawn components apart, and they can stop the service"
    with scenarios {
  report = run_tool("", "|-[A]-[A]-|\n[A] needs [B]").stdout
  expect report.starts_with("1 component, drawn as 2 blocks, and 1 not drawn\n")
  expect report.contains("Single failures that stop the service: 2\n  [A]\n  [B]\n")
}

test "a repeated block's places are as on screen" with scenarios {
  input = `
    |--[电源]--[Pump]--|
    |--[Pump]--[电源]--|
    `

  stdout = `
    2 components, drawn as 4 blocks
      [电源] is drawn 2 times, at 1:4, 2:12
      [Pump] is drawn 2 times, at 1:12, 2:4

    Single failures that stop the service: 2
      [电源]
      [Pump]

    Double failures that stop the service: none

    Availability: unknown, as no failure chances were supplied

    `

  expect_report(input, stdout)
}

test "the report says when there are no doubles, and names what makes no difference"
    with scenarios {
  stdout = `
    2 components, drawn as 3 blocks
      [A] is drawn 2 times, at 1:3, 2:3

    Single failures that stop the service: 1
      [A]

    Double failures that stop the service: none

    Components that make no difference to the service: [B]

    Availability: unknown, as no failure chances were supplied

    `

  expect_report("|-[A]-----|\n|-[A]-[B]-|", stdout)
}

test "with chances, the likeliest come first and the availability is rounded down" with scenarios {
  input = `
    |-[S]-{-[A]-}---|
    |     {-[B]-}   |
    |     {-[C]-}   |
    S = 0
    A = 0.011
    B = 0.0123
    C = 10%
    `

  // The exact chance of being down is 0.00243824.
  stdout = `
    4 components, drawn as 4 blocks

    Single failures that stop the service: 1
      0  [S]

    Double failures that stop the service: 3
      1.23e-3   [B] + [C]
      1.1e-3    [A] + [C]
      1.353e-4  [A] + [B]

    Availability: 99.7561%
    Chance of being down: 2.439e-3

    `

  expect_report(input, stdout)
}
