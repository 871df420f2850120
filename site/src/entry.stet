// Reads the numbers that people type, and says what's wrong with them.
import ./rules/catalog { max_cents }
import ./rules/resources { max_amount }
import ./rules/workload { max_copies }
import ./words

type Thousandths = Decimal(3)

// A kind of field. Its numbers are kept in units of its last decimal place.
pub table Entry  | places: Int | low: Int | high: Int {
  copies         | 0           | 1        | max_copies
  staying        | 0           | 0        | max_copies
  machines       | 0           | 1        | 30_000
  percent        | 0           | 0        | 100
  cores          | 3           | 1        | max_amount
  gib            | 3           | 1        | max_amount
  reserved_cores | 3           | 0        | max_amount
  reserved_gib   | 3           | 0        | max_amount
  machine_gib    | 3           | 1        | max_amount
  dollars        | 2           | 0        | max_cents
}

pub fn Entry.read(self, typed: Str) -> Int? {
  claim if result is some(number) { @low <= number <= @high }

  if self == :staying and typed.is_blank() { return 0 }
  number = @read_with_suffix(typed.trim()) else try @read_plain(typed.trim())
  if @low <= number <= @high { number } else { none }
}

fn Entry.read_plain(self, text: Str) -> Int? {
  thousandths = (try Thousandths.read(text)).units
  step = 10.pow(3 - @places)
  if thousandths % step == 0 { thousandths / step } else { none }
}

// Reads amounts as Kubernetes writes them. Mebibytes are rounded up to a thousandth of a GiB, which
// errs on the safe side for a need, but wouldn't for a machine's size.
fn Entry.read_with_suffix(self, text: Str) -> Int? {
  match self {
    :cores | :reserved_cores => whole_before("m", text)
    :gib | :reserved_gib => match whole_before("Mi", text) {
      some(mebibytes) => (mebibytes * 1000).ceil_div(1024)
      none => @read_plain(try text.strip_suffix("Gi"))
    }
    else => none
  }
}

fn whole_before(suffix: Str, text: Str) -> Int? {
  Int(try u32.of(try (try text.strip_suffix(suffix)).to_int()))
}

pub fn Entry.write(self, number: Int) -> Text {
  words.decimal(number, places: @places, has_commas: false)
}

pub fn Entry.advice(self) -> Text {
  range = "from {@write(@low)} to {@write(@high)}"
  steps = "{range}, in steps of {@write(1)}"
  match self {
    :copies | :staying | :machines | :percent => "Enter a whole number {range}."
    :cores | :reserved_cores => "Enter cores {steps}, such as 0.25 or 250m."
    :gib | :reserved_gib => "Enter GiB {steps}, such as 0.5 or 512Mi."
    :machine_gib => "Enter GiB {steps}, such as 15.5."
    :dollars => "Enter dollars {steps}, such as 23.50."
  }
}
