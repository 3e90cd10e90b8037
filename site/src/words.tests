// Reads a time such as "1.5 h" or "9 min 6 s". Gives its seconds, and those of its last digit.
fn read_back(time: Str) -> (F64, F64) {
  var total = 0.0, last_digit = 0.0
  for pair in time.split(' ').list().chunks(2) {
    unit = match pair[1] {
      "s" => 1.0
      "min" => 60.0
      "h" => 3600.0
      "days" => 86_400.0
      else => panic("{time} has an unknown unit")
    }

    total += unit * (pair[0].to_float() else panic("{time} isn't a time"))
    last_digit = if pair[0].has('.') { unit / 10.0 } else { unit }
  }

  (total, last_digit)
}

test "a spin for the estimated time is long enough, and no more than its last digit too long" {
  var needed = 1.0
  while needed < 365.0 * 86_400.0 {
    (shown, last_digit) = read_back(estimate(needed))
    expect needed <= shown < needed + last_digit
    needed *= 1.003
  }
}
