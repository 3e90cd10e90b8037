// How numbers are put into words.
import ./settling { Fate }
import ./shares { Share }
import ./speed { Force }
import ./spin { Spin }

pub fn rounded(number: F64) -> Text { number.round().to_int_clamped().with_commas() }

pub fn rpm(turns: Int) -> Text {
  claim result == decimal_with_commas(turns) + " rpm"

  "{turns.with_commas()} rpm"
}

// A method may give a force, and then its speed is worked back from that.
pub fn method_rpm(method: Spin) -> Text { "{rounded(method.rpm())} rpm" }

pub fn force(pull: Force) -> Text {
  times = speed.times_gravity(pull)
  if times < 10.0 { "{times.to_fixed(1)} × g" } else { "{rounded(times)} × g" }
}

// A time to set, which is exact.
pub fn duration(seconds: i128) -> Text {
  (hours, rest) = (Int(seconds / 3600), Int(seconds % 3600))
  parts = [(hours, "h"), (rest / 60, "min"), (rest % 60, "s")]
  shown = parts.filter(part => part.0 > 0).map(((count, unit)) => "{count.with_commas()} {unit}")
  if shown.is_empty() { "0 s" } else { shown.join(" ") }
}

pub fn times(count: Int) -> Text {
  match count {
    1 => "once"
    2 => "twice"
    else => "{count} times"
  }
}

// A time that's running.
pub fn stopwatch(seconds: F64) -> Text {
  if seconds < 10.0 {
    "{seconds.to_fixed(2)} s"
  } else {
    duration(seconds.round().to_int_clamped())
  }
}

fn rounded_up(number: F64, places: Int) -> Text {
  scale = 10.0.powi(places)
  ((number * scale).ceil() / scale).to_fixed(places)
}

// A time that's estimated. It's rounded up, so that a spin of that length does clear the grain.
// Below a second, the rotor's own start matters more than Stokes' law.
pub fn estimate(seconds: F64) -> Text {
  if seconds < 1.0 { return "under 1 s" }
  if seconds < 10.0 { return "{rounded_up(seconds, 1)} s" }
  if seconds < 3600.0 { return duration(seconds.ceil().to_int_clamped()) }
  if seconds < 48.0 * 3600.0 { return "{rounded_up(seconds / 3600.0, 1)} h" }
  days = seconds / 86_400.0
  if days < 365.0 { "{rounded_up(days, 0)} days" } else { "over a year" }
}

// Rounds up, so that a grain of the size that's shown does clear.
pub fn smallest_size(micrometers: F64) -> Text {
  places = if micrometers < 1.0 { 2 } else if micrometers < 100.0 { 1 } else { 0 }
  "{rounded_up(micrometers, places)} µm"
}

pub fn outcome(fate: Fate) -> Text {
  claim (result == "Settled") == (fate is :settled)
  claim result.contains("ettled") == (fate is :settled | :sinking(_))
  claim (result == "Floating" or result.ends_with("% afloat")) == (fate is :floating | :rising(_))

  match fate {
    :settled => "Settled"
    :sinking(percent) => "{percent}% settled"
    :suspended => "Stays suspended"
    :rising(percent) => "{percent}% afloat"
    :floating => "Floating"
  }
}

pub fn share(left: Share) -> Text {
  claim (result == "none") == (left is :nothing)
  claim (result == "100%") == (left is :everything)

  if left is :nothing { return "none" }
  if left.percent() == 0 { "under 1%" } else { "{left.percent()}%" }
}

expect [Share.nothing, :part(0.0), :part(0.0099), :part(0.01), :part(0.9499), :part(1.0)].map(share)
  == ["none", "under 1%", "under 1%", "1%", "94%", "99%"]

expect [0.6, 3.79, 545.9, 5400.0, 300_000.0, 1e12].map(estimate)
  == ["under 1 s", "3.8 s", "9 min 6 s", "1.5 h", "4 days", "over a year"]

expect [0.001, 1.31, 250.2].map(smallest_size) == ["0.01 µm", "1.4 µm", "251 µm"]
expect duration(281) == "4 min 41 s"
expect duration(300) == "5 min"
expect duration(7203) == "2 h 3 s"
expect duration(0) == "0 s"
