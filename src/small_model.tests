// Helpers for tests: compares the report on a drawing of up to six names with a model that tries
// every outcome, and never sees the drawing.
import decimal
import ./document { Document }
import ./findings { Findings }
import ./report

// With so few names, most drawings repeat some. Each fails with a chance of `tenths`.
pub table Name | tenths: Int {
  a            | 1
  b            | 2
  c            | 3
  d            | 5
  e            | 7
  f            | 9
}

pub fn report_on(drawing: Str) -> Text {
  drawn = Name.all.filter(name => drawing.contains("[{name.name}]"))
  chances = drawn.map(name => "\n{name.name} = 0.{name.tenths}").join("")
  report.write(Findings(Document.read(drawing + chances), 24))
}

fn millionths(figure: Str) -> Int {
  decimal.read(figure, 6) else panic("{figure} isn't a chance")
}

// Returns each listed combination's sorted names and its chance.
fn listed(printed: Str) -> List<(List<Text>, Int)> {
  printed.lines().filter_map(line => {
    words = line.words().list()
    if not line.starts_with("  ") or words[0].starts_with("[") { return none }
    names: List<Text> = words[1..].filter(word => word != "+").map(word => "{word[1..2]}")
    some((names.sorted(), millionths(words[0])))
  })
}

pub fn expect_model(drawing: Str, works: fn([Name]) -> Bool) {
  var cuts = List<(List<Text>, Int)>(), down = 0
  for outcome in 0..64 {
    failed = Name.all.filter(name => (outcome >> Int(name)) % 2 == 1)
    if works(failed) { continue }

    var exactly = 1, at_least = 1
    for name in Name.all {
      exactly *= if failed.has(name) { name.tenths } else { 10 - name.tenths }
      at_least *= if failed.has(name) { name.tenths } else { 10 }
    }

    down += exactly
    if failed.all(restored => works(failed.filter(name => name != restored))) {
      cuts.push((failed.map(name => "{name.name}"), at_least))
    }
  }

  printed = report_on(drawing)
  expect listed(printed).sorted() == cuts.sorted()
  expect listed(printed).map(((names, chance)) => (names.size, -chance)).is_sorted()

  rounded = down.round_up(10.pow(max("{down}".size - 4, 0)))
  [availability, outage] = printed.lines().last_items(2) else panic("the report is too short")
  expect millionths(outage.trim_prefix("Chance of being down: ")) == rounded
  expect decimal.read(availability.trim_prefix("Availability: ").trim_suffix("%"), 4)
    == 1_000_000 - rounded
}
