import ./document { Document }

test "what's switched off is named, and the rest of the report is about the others" {
  input = Document.read("|-[A]-[B]-|\n|-[C]-----|\n|-[D]-----|\nA = 0\nB = 0.1\nC = 0.2\nD = 1")
  expect write(Findings(input, 2, switched_off: failures.of([3, 0]))) == `
    4 components, drawn as 4 blocks

    Switched off for maintenance: [A], [D]

    Single failures that stop the service: 1
      2e-1  [C]

    Double failures that stop the service: none

    Components that make no difference to the service: [B]

    Availability: 80%
    Chance of being down: 2e-1

    `
}

test "work that stops the service by itself is never reported as having no fatal failures" {
  chances = each("", "A = 0\nB = 0.1\nTank = 0")
  input = Document.read("|-[A]-|\n|-[B]-|\n[A], [B] need [Tank]\n{chances}")
  (switched_off, names) = each((failures.of([0, 1]), "[A], [B]"), (failures.of([2]), "[Tank]"))
  expect write(Findings(input, 24, switched_off)) == """
    2 components, drawn as 2 blocks, and 1 not drawn
      [Tank] takes down [A], [B]

    Switched off for maintenance: {names}

    The service is down for as long as the work lasts, even if nothing fails.

    Availability: 0%
    Chance of being down: 1

    """
}
