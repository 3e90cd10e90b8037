// Reads a number as a technician might type it, and says what's wrong with one that won't do.
import ./units { Measure }

// These ranges are those of the types that the numbers go on to become.
pub table Scale  | unit: Str | is_whole: Bool | low: Measure | high: Measure {
  speed          | ""        | true           | 10           | 100_000
  top_speed      | "rpm"     | true           | 500          | 100_000
  tube_rating    | "× g"     | true           | 100          | 100_000
  time           | "min"     | false          | 0.05         | 600
  repeats        | ""        | true           | 1            | 10
  radius         | "mm"      | false          | 5            | 500
  holes          | ""        | true           | 2            | 60
  samples        | ""        | true           | 1            | 240
  rated_density  | "g/cm³"   | false          | 1            | 4
  liquid_density | "g/cm³"   | false          | 0.5          | 4
  viscosity      | "mPa·s"   | false          | 0.1          | 2000
  diameter       | "µm"      | false          | 0.01         | 2000
  grain_density  | "g/cm³"   | false          | 0.01         | 25
}

fn Scale.has(self, value: Measure) -> Bool { @low <= value <= @high }

// No radius or density is near a thousand. Other figures can be, even if that's past their range.
fn Scale.can_be_thousands(self) -> Bool {
  self is not :radius | :rated_density | :liquid_density | :grain_density
}

// A comma may be a decimal mark or may group thousands, and an entry that could be either is
// refused.
pub fn Scale.read(self, typed: Str) -> Measure? {
  claim if result is some(value) { @low <= value <= @high }
  claim if typed.is_blank() { result is none }

  if typed.is_blank() { return none }
  [only] = @readings(typed) else return none
  if @has(only) { only } else { none }
}

pub fn Scale.read_whole(self, typed: Str) -> Int? { (try @read(typed)).units / 1000 }

fn Scale.readings(self, typed: Str) -> List<Measure> {
  text = typed.trim()
  var spellings = List<Text>()
  if @can_be_thousands() and without_grouping(text) is some(digits) { spellings.push(digits) }
  if not @is_whole {
    spellings.push(with_decimal_point(text))
  } else if is_digits(text) {
    spellings.push(text)
  }

  spellings.filter_map(it => Measure.read(it))
}

fn is_digits(text: Str) -> Bool {
  not text.is_empty() and text.bytes.all(byte => byte.is_digit())
}

// Turns "3,000" or "3 000" into "3000".
fn without_grouping(text: Str) -> Text? {
  [thousands, rest] = text.replace(" ", ",").split(',').list() else return none
  is_grouped = is_digits(thousands) and thousands[0] != '0' and is_digits(rest) and rest.size == 3
  if is_grouped { "{thousands}{rest}" } else { none }
}

// A point may be at either end, as it is in ".5", or while "2.5" is being typed.
fn with_decimal_point(text: Str) -> Text { "0" + text.replace(",", ".") }

pub fn Scale.problem(self, typed: Str) -> Text? {
  if @read(typed) is not none { return none }
  if @readings(typed) is [grouped, decimal] and @has(decimal) {
    if @has(grouped) { return "Write either {plain(grouped)} or {plain(decimal)}." }
    return "Write {plain(decimal)} if you mean that. The most is {plain(@high)}."
  }

  (_, decimals) = typed.trim().replace(",", ".").cut('.')
  if not @is_whole and decimals is some(digits) and is_digits(digits) and digits.size > 3 {
    return "Use at most three decimal places."
  }

  kind = if @is_whole { "a whole number" } else { "a number" }
  "Enter {kind} from {plain(@low)} to {plain(@high)}."
}

// Without the zeros that end its decimals.
pub fn plain(measure: Measure) -> Text {
  if measure.units % 1000 != 0 { return "{units.to_float(measure)}" }
  whole = measure.units / 1000
  if whole < 10_000 { "{whole}" } else { whole.with_commas() }
}
