// How the page writes amounts, money and names.
import ./rules/resources { Resource, Resources }

// A number of hundredths, thousandths or the like, with no zeros at the end of its fraction.
pub fn decimal(units: Int, places: Int = 3, has_commas: Bool = true) -> Text {
  (whole, part) = (units / 10.pow(places), units % 10.pow(places))
  var text = if has_commas { whole.with_commas() } else { "{whole}" }
  if part == 0 { return text }

  text.add(".{part.zero_pad(places)}")
  while text.ends_with("0") { text.truncate(text.size - 1) }
  text
}

pub fn amount(thousandths: Int, resource: Resource) -> Text {
  match resource {
    :cpu => if thousandths == 1000 { "1 core" } else { "{decimal(thousandths)} cores" }
    :memory => "{decimal(thousandths)} GiB"
  }
}

pub fn both(resources: Resources) -> Text {
  "{amount(resources.cpu, :cpu)} and {amount(resources.memory, :memory)}"
}

pub fn money(cents: Int) -> Text {
  dollars = "${(cents / 100).with_commas()}"
  if cents % 100 == 0 { dollars } else { "{dollars}.{(cents % 100).zero_pad(2)}" }
}

pub fn machines(count: Int) -> Text { count.with_noun("machine", "machines") }

pub fn copies(count: Int) -> Text { count.with_noun("copy", "copies") }

pub fn zone_letter(zone: Size) -> Text { "{Char(u8('A' + zone))}" }

// Such as "A, B or C".
pub fn either(choices: [Text]) -> Text {
  if choices.size < 2 { return choices.join("") }
  "{choices[..choices.size - 1].join(", ")} or {choices[choices.size - 1]}"
}

expect either(["A"]) == "A" and either(["A", "B", "C"]) == "A, B or C"
expect decimal(1_234_500) == "1,234.5" and decimal(50) == "0.05" and decimal(10_000) == "10"
expect decimal(100_000, places: 2, has_commas: false) == "1000"
expect amount(1000, :cpu) == "1 core" and amount(1001, :cpu) == "1.001 cores"
expect money(3_920_00) == "$3,920" and money(5) == "$0.05"
expect zone_letter(2) == "C"
