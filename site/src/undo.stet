// Fills in ready-made figures, and takes them back without losing anything that was typed.
import ./field { Field }
import ./preparation { Preparation }
import ./scales { Scale }
import ./shared { Shared, TypedRadii }
import ./sheet { Part, Sheet }
import ./step { SpeedUnit, Step }

// The method's radii just before some figures were filled in, and just after.
pub data RadiiChange { own: TypedRadii, filled: TypedRadii }

// A sheet without the ready-made figures, and with them. One Undo can cover several fills, and
// `radii_changes` has what each of them did, the latest last.
pub data Fill { before: Sheet, after: Sheet, radii_changes: List<RadiiChange> }

// If an `earlier` fill of this step can still be undone, this one takes its place and goes back
// just as far.
pub fn fill_in(edit whole: Preparation, id: Int, part: Part, earlier: Fill?) -> Fill? {
  // The radii to go back to have been on the page together, just now or before the earlier fill.
  claim if result is some(fill) {
    radii = fill.before.shared.method_radii()
    radii == (old whole).shared.method_radii()
      or earlier is some(first) and radii == first.before.shared.method_radii()
  }

  var entries = try whole.sheet(id)
  var before = copy entries, radii_changes = List<RadiiChange>()
  if earlier is some(fill) and fill.after.step.id == id {
    take_back(edit before, fill)
    radii_changes = fill.radii_changes
  }

  entries.fill_part(part)
  whole.put(entries)
  radii_changes.push(RadiiChange {
    own: before.shared.method_radii(),
    filled: entries.shared.method_radii(),
  })

  Fill { before, after: entries, radii_changes }
}

// If the radii that Undo has left include a filled-in one in place of a different one of the
// technician's, this is the latest pair that was replaced in that way.
pub fn Fill.lost_radii(self, left: TypedRadii) -> TypedRadii? {
  @radii_changes.last_where(it => {
    displaces(left.surface, it.filled.surface, it.own.surface)
      or displaces(left.bottom, it.filled.bottom, it.own.bottom)
  })?.own
}

// "140.0" isn't a different radius from "140".
fn displaces(left: Str, filled: Str, own: Str) -> Bool {
  left == filled and Scale.radius.read(own) != Scale.radius.read(filled)
}

spec fn speed_of(entries: Sheet) -> (Text, SpeedUnit) {
  (entries.text(:method_speed), entries.step.speed_unit)
}

pub fn take_back(edit entries: Sheet, fill: Fill) {
  // It never makes up a rotor, from one pair's bottom and another's surface.
  spec radii_now = (old entries).shared.method_radii()
  claim entries.shared.method_radii() == radii_now
    or entries.shared.method_radii() == fill.before.shared.method_radii()

  // What has been typed since stays, whichever tab it came from, and the rest goes back.
  claim every field: Field {
    now = (old entries).text(field)
    field is :method_speed | :method_bottom | :method_surface
      or entries.text(field)
        == if now == fill.after.text(field) { fill.before.text(field) } else { now }
  }

  // So does the speed, which is never parted from its unit.
  spec speed_now = speed_of(old entries)
  claim speed_of(entries)
    == if speed_now == speed_of(fill.after) { speed_of(fill.before) } else { speed_now }

  // So do the method's radii, together or not at all.
  claim entries.shared.method_radii()
    == if radii_now == fill.after.shared.method_radii() {
      fill.before.shared.method_radii()
    } else {
      radii_now
    }

  // And so do the step's name and what it keeps.
  spec was = old entries.step
  claim entries.step.name
    == if was.name == fill.after.step.name { fill.before.step.name } else { was.name }
  claim entries.step.keep
    == if was.keep == fill.after.step.keep { fill.before.step.keep } else { was.keep }

  is_speed_untouched = entries.step.speed_unit == fill.after.step.speed_unit
    and entries.text(:method_speed) == fill.after.text(:method_speed)
  if is_speed_untouched {
    entries.set_text(:method_speed, fill.before.text(:method_speed))
    entries.step.speed_unit = fill.before.step.speed_unit
  }

  if entries.shared.method_radii() == fill.after.shared.method_radii() {
    entries.shared.set_method_radii(fill.before.shared.method_radii())
  }

  for at, field in Field.all {
    // Only the fields that have been passed have gone back.
    invariant every other: Field {
      typed = (old entries).text(other)
      other is :method_speed | :method_bottom | :method_surface
        or entries.text(other)
          == if Int(other) < at and typed == fill.after.text(other) {
            fill.before.text(other)
          } else {
            typed
          }
    }

    if field is :method_speed | :method_bottom | :method_surface { continue }
    if entries.text(field) == fill.after.text(field) {
      entries.set_text(field, fill.before.text(field))
    }
  }

  if entries.step.name == fill.after.step.name { entries.step.name = fill.before.step.name }
  if entries.step.keep == fill.after.step.keep { entries.step.keep = fill.before.step.keep }
}

// A method before all its steps and its radii were replaced, and just after.
pub data Swap { before: Preparation, after: Preparation }

// A swap can be taken back until a step or one of the method's radii has been changed.
pub fn Swap.stands(self, whole: Preparation) -> Bool {
  whole.steps == @after.steps and whole.shared.method_radii() == @after.shared.method_radii()
}

// If an `earlier` swap still stands, this one takes its place and goes back just as far.
pub fn swap_in(edit whole: Preparation, steps: [Step], radii: TypedRadii, earlier: Swap?) -> Swap {
  var before = copy whole
  if earlier is some(swap) { swap_back(edit before, swap) }

  whole.replace_steps(steps)
  whole.shared.set_method_radii(radii)
  Swap { before, after: whole }
}

pub fn swap_back(edit whole: Preparation, swap: Swap) {
  // It never overwrites a change, whichever tab that came from.
  claim if swap.stands(old whole) {
    identical(whole.steps, swap.before.steps)
      and whole.shared.method_radii() == swap.before.shared.method_radii()
  } else {
    identical(whole, old whole)
  }

  // The other shared entries stay as they are.
  claim identical(whole.shared, Shared { ..old whole.shared, typed: whole.shared.typed })
  claim every field: Field {
    field is :method_bottom | :method_surface
      or whole.shared.text(field) == (old whole).shared.text(field)
  }

  if not swap.stands(whole) { return }
  whole.restore_steps(swap.before)
  whole.shared.set_method_radii(swap.before.shared.method_radii())
}
