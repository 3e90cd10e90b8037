// Fills in ready-made figures, and takes them back without losing anything that was typed.
import ./preparation { Preparation }
import ./sheet { Field, Part, Sheet, SpeedUnit }

// A sheet without the ready-made figures, and with them.
pub data Fill { before: Sheet, after: Sheet }

// If an `earlier` fill of this step can still be undone, this one takes its place and goes back
// just as far.
pub fn fill_in(edit whole: Preparation, id: Int, part: Part, earlier: Fill?) -> Fill? {
  var entries = try whole.sheet(id)
  var before = copy entries
  if earlier is some(fill) and fill.after.step.id == id { take_back(edit before, fill) }

  entries.fill_part(part)
  whole.put(entries)
  Fill { before, after: entries }
}

spec fn speed_of(entries: Sheet) -> (Text, SpeedUnit) {
  (entries.text(:method_speed), entries.step.speed_unit)
}

pub fn take_back(edit entries: Sheet, fill: Fill) {
  // What has been typed since stays, whichever tab it came from, and the rest goes back.
  claim every field: Field {
    now = (old entries).text(field)
    field is :method_speed
      or entries.text(field)
        == if now == fill.after.text(field) { fill.before.text(field) } else { now }
  }

  // So does the speed, which is never parted from its unit.
  spec speed_now = speed_of(old entries)
  claim speed_of(entries)
    == if speed_now == speed_of(fill.after) { speed_of(fill.before) } else { speed_now }

  // And so do the step's name and what it keeps.
  spec was = old entries.step
  claim entries.step.name
    == if was.name == fill.after.step.name { fill.before.step.name } else { was.name }
  claim entries.step.keep
    == if was.keep == fill.after.step.keep { fill.before.step.keep } else { was.keep }

  is_speed_untouched = entries.step.speed_unit == fill.after.step.speed_unit
    and entries.text(:method_speed) == fill.after.text(:method_speed)
  if is_speed_untouched {
    entries.fill(:method_speed, fill.before.text(:method_speed))
    entries.step.speed_unit = fill.before.step.speed_unit
  }

  for at, field in Field.all {
    // Only the fields that have been passed have gone back.
    invariant every other: Field {
      typed = (old entries).text(other)
      other is :method_speed
        or entries.text(other)
          == if Int(other) < at and typed == fill.after.text(other) {
            fill.before.text(other)
          } else {
            typed
          }
    }

    if field is not :method_speed and entries.text(field) == fill.after.text(field) {
      entries.fill(field, fill.before.text(field))
    }
  }

  if entries.step.name == fill.after.step.name { entries.step.name = fill.before.step.name }
  if entries.step.keep == fill.after.step.keep { entries.step.keep = fill.before.step.keep }
}
