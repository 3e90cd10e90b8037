// How numbers are put into words.
import ./speed { Force }

pub fn rounded(number: F64) -> Text { number.round().to_int_clamped().with_commas() }

pub fn force(pull: Force) -> Text {
  times = speed.times_gravity(pull)
  if times < 10.0 { "{times.to_fixed(1)} × g" } else { "{rounded(times)} × g" }
}

// A time to set, which is exact.
pub fn duration(seconds: Int) -> Text {
  parts = [(seconds / 3600, "h"), (seconds / 60 % 60, "min"), (seconds % 60, "s")]
  shown = parts.filter(part => part.0 > 0).map(((count, unit)) => "{count.with_commas()} {unit}")
  if shown.is_empty() { "0 s" } else { shown.join(" ") }
}

expect duration(281) == "4 min 41 s"
expect duration(300) == "5 min"
expect duration(7203) == "2 h 3 s"
expect duration(0) == "0 s"
