// A sheet is one step together with the shared entries, and gives that step's answers. Each is
// worked out from just the entries that it needs, so a mistake hides the answers that depend on it
// and leaves the others.
import ./field { Field, step_fields }
import ./scales
import ./settling { Keep, Liquid }
import ./shared { Shared }
import ./speed { Force }
import ./spin { Column, Spin, Transfer }
import ./step { SpeedUnit, Step }
import ./units { LiquidDensity, Measure, Repeats, Rpm, Viscosity }

// Nothing here belongs to another step, so no answer can depend on one.
pub data Sheet { shared: Shared, step: Step }

pub fn Sheet.text(self, field: Field) -> Text {
  // Each limit is for the step's own liquid, and for the one centrifuge.
  claim if field is :liquid_density { result == (@step.typed.get(field) else "") }
  claim if field is :own_bottom | :top_speed | :rated_density | :tube_rating {
    result == (@shared.typed.get(field) else "")
  }

  if field.is_per_step() { @step.typed.get(field) else "" } else { @shared.text(field) }
}

pub fn Sheet.set_text(edit self, field: Field, text: Str) {
  if field.is_per_step() { @step.typed[field] = text } else { @shared.typed[field] = text }
}

pub fn Sheet.enter(edit self, field: Field, text: Str) {
  @set_text(field, text)
  if field is :top_speed { @shared.was_top_speed_typed = true }
}

fn Sheet.number(self, field: Field) -> Measure? { field.scale.read(@text(field)) }

fn Sheet.whole(self, field: Field) -> Int? { field.scale.read_whole(@text(field)) }

// The number that's typed in a field. Claims use this and not `number`, `whole` or `radius`, so
// that a slip in one of those can't change what a claim means.
pub spec fn Sheet.entered(self, field: Field) -> Measure? { field.scale.read(@text(field)) }

pub spec fn Sheet.entered_whole(self, field: Field) -> Int? {
  number = @entered(field) else return none
  number.units / 1000
}

spec fn Sheet.has_entries(self, fields: [Field]) -> Bool {
  every field in fields { @entered(field) is not none }
}

// Published methods often leave out how full the tubes were, and one that gives a force may leave
// out its rotor altogether. Tubes need have no rating of their own.
pub fn Sheet.is_optional(self, field: Field) -> Bool {
  match field {
    :method_surface | :tube_rating => true
    :method_bottom => @step.speed_unit is :gravity and @text(:method_surface).is_blank()
    else => false
  }
}

fn Sheet.is_left_out(self, field: Field) -> Bool { @is_optional(field) and @text(field).is_blank() }

pub fn Sheet.has_assumed_radii(self) -> Bool {
  @is_left_out(:method_surface) or @is_left_out(:method_bottom)
}

// A radius that the method leaves out is taken from the technician's own rotor.
fn Sheet.radius(self, field: Field) -> Measure? {
  if not @is_left_out(field) { return @number(field) }
  bottom = @number(if @is_left_out(:method_bottom) { :own_bottom } else { :method_bottom })
  if field is :method_bottom { return bottom }

  own = try @shared.own_column()
  (try bottom) - (own.bottom - own.surface)
}

pub fn Sheet.problem(self, field: Field) -> Text? {
  if not @is_left_out(field) and field.scale.problem(@text(field)) is some(problem) {
    // A speed in rpm needs the bottom anyway, so there it wouldn't help to clear the surface.
    if field is :method_bottom and @step.speed_unit is :gravity and @text(field).is_blank() {
      return "Enter this too, or clear the surface."
    }

    return problem
  }

  match field {
    :method_surface => @surface_problem(field, :method_bottom)
    :own_surface => @surface_problem(field, :own_bottom)
    else => none
  }
}

// The mistakes that hide any of this step's own answers.
pub fn Sheet.mistakes(self) -> List<Field> {
  step_fields.filter(field => @problem(field) is not none)
}

fn Sheet.surface_problem(self, field: Field, bottom_field: Field) -> Text? {
  (surface, bottom) = (try @radius(field), try @radius(bottom_field))
  if Column.between(surface, bottom) is not none { return none }
  if @is_left_out(field) {
    return "Enter this, since your depth of liquid won't fit that rotor."
  }

  "The surface is nearer the axis than the bottom, so enter less than {scales.plain(bottom)}."
}

spec fn Sheet.has_radii(self, surface_field: Field, bottom_field: Field) -> Bool {
  @entered(surface_field) is some(surface)
    and @entered(bottom_field) is some(bottom)
    and surface < bottom
}

pub fn Sheet.method(self) -> Spin? {
  claim if result is some(found) {
    @entered_whole(:method_speed) is some(figure) and match @step.speed_unit {
      :rpm =>
        @entered(:method_bottom) is some(bottom) and found.force == figure * figure * bottom.units
      :gravity => found.force == figure * speed.gravity
    }
  }

  // The time rests on the depth of liquid, so that's never measured between two different rotors.
  // Either both radii are the method's, or it gives no surface and its liquid is as deep as yours.
  claim if result is some(found) {
    Column { surface, bottom } = found.column
    if @text(:method_surface).is_blank() {
      @entered(:own_surface) is some(own_surface)
        and @entered(:own_bottom) is some(own_bottom)
        and bottom - surface == own_bottom - own_surface
    } else {
      @entered(:method_surface) == surface and @entered(:method_bottom) == bottom
    }
  }

  // A method that's filled in is never refused.
  spec has_rotor = @has_radii(:method_surface, :method_bottom)
  claim if has_rotor and @has_entries([:method_speed, :method_time]) { result is not none }

  column = try Column.between(@radius(:method_surface), @radius(:method_bottom))
  given = try @whole(:method_speed)
  force = match @step.speed_unit {
    :rpm => speed.force_at(try Rpm.of(given), column.bottom)
    :gravity => try Force.of(given * speed.gravity)
  }

  seconds = (units.to_float(try @number(:method_time)) * 60.0).round().to_int()
    else panic("a typed time is finite")
  Spin { column, force, seconds }
}

pub fn Sheet.liquid_density(self) -> LiquidDensity? {
  LiquidDensity.of(try @number(:liquid_density))
}

pub fn Sheet.liquid(self) -> Liquid? {
  claim (result is not none) == @has_entries([:liquid_density, :viscosity])
  claim if result is some(found) {
    @entered(:liquid_density) == found.density and @entered(:viscosity) == found.viscosity
  }

  Liquid { density: try @liquid_density(), viscosity: try Viscosity.of(try @number(:viscosity)) }
}

pub fn Sheet.repeats(self) -> Repeats? {
  claim result == @entered_whole(:repeats)

  Repeats.of(try @whole(:repeats))
}

// Whether the rotor may turn this fast, by the typed top speed, rated density and liquid.
pub spec fn Sheet.rotor_allows(self, rpm: Int) -> Bool {
  top = @entered_whole(:top_speed) else return false
  rated = @entered(:rated_density) else return false
  liquid = @entered(:liquid_density) else return false
  rpm <= top and rpm * rpm * liquid.units <= top * top * rated.units
}

// Whether the force at the typed radius is within the tubes' typed rating, if they have one.
pub spec fn Sheet.tubes_allow(self, rpm: Int) -> Bool {
  if @text(:tube_rating).is_blank() { return true }
  rating = @entered_whole(:tube_rating) else return false
  bottom = @entered(:own_bottom) else return false
  rpm * rpm * bottom.units <= rating * speed.gravity
}

pub spec fn Sheet.allows(self, rpm: Int) -> Bool { @rotor_allows(rpm) and @tubes_allow(rpm) }

pub fn Sheet.transfer(self) -> Transfer? {
  // The speed is safe, and the limit that's shown is the fastest that is.
  claim if result is some(moved) {
    @allows(moved.rpm) and @allows(moved.limit) and not @allows(moved.limit + 1)
  }

  // So is the rotor's own limit, by the rotor alone, and the tubes' by the tubes alone.
  claim if result is some(moved) {
    @rotor_allows(moved.rotor_limit) and not @rotor_allows(moved.rotor_limit + 1)
  }

  claim if result is some(moved) {
    match moved.tube_limit {
      some(fastest) => @tubes_allow(fastest) and not @tubes_allow(fastest + 1)
      none => @text(:tube_rating).is_blank()
    }
  }

  // It's for the typed rotor.
  claim if result is some(moved) {
    @entered(:own_surface) == moved.spin.column.surface
      and @entered(:own_bottom) == moved.spin.column.bottom
  }

  // It's on the dial, and with a 1 s timer no safe setting there is nearer to the method's force.
  claim if result is some(moved) { moved.rpm % @shared.dial.step == 0 }
  claim if result is some(moved) and @shared.timer is :seconds {
    radius = moved.spin.column.bottom
    @method() is some(method) and every other in 1..=100_000 {
      if other % @shared.dial.step == 0 and @allows(other) {
        speed.miss(moved.rpm, radius, method.force) <= speed.miss(other, radius, method.force)
      }
    }
  }

  // The chosen timer can be set to the time, and the typed method's grains clear in it.
  claim if result is some(moved) {
    moved.timer == @shared.timer and match @shared.timer {
      :seconds => moved.spin.seconds >= 1
      :half_minutes => moved.spin.seconds >= 30 and moved.spin.seconds % 30 == 0
      :minutes => moved.spin.seconds >= 60 and moved.spin.seconds % 60 == 0
    }
  }

  claim if result is some(moved) {
    @method() is some(method)
      and method.is_matched_by(moved.spin.column, moved.rpm, moved.spin.seconds)
  }

  // Valid entries always get an answer.
  spec has_limit = @has_entries([:top_speed, :rated_density, :liquid_density])
    and (@text(:tube_rating).is_blank() or @has_entries([:tube_rating]))
  spec has_rotor = @has_radii(:own_surface, :own_bottom)
  claim (result is not none) == (@method() is not none and has_rotor and has_limit)

  (given, own, liquid) = (try @method(), try @shared.centrifuge(), try @liquid_density())
  moved = spin.transfer(given, own, liquid)

  // The typed ratings are the centrifuge's, so they allow just the speeds up to its limits.
  prove every rpm: Size { @rotor_allows(rpm) == speed.is_safe(rpm, own.rating, liquid) }
  prove every rpm: Size {
    @tubes_allow(rpm) == speed.spares_tubes(rpm, own.tubes, own.column.bottom)
  }

  prove every rpm: Size { @rotor_allows(rpm) == (rpm <= moved.rotor_limit) }
  prove every rpm: Size { @tubes_allow(rpm) == (rpm <= (moved.tube_limit else rpm)) }

  // Together they allow just the speeds up to the lower limit.
  prove every rpm: Size { @allows(rpm) == (rpm <= moved.limit) }
  moved
}

// Whether the step has all of its own answers.
pub spec fn Sheet.is_complete(self) -> Bool {
  @transfer() is not none and @liquid() is not none and @repeats() is not none
}

// Some of a sheet's entries, such as those that describe a method.
pub data Part {
  entries: List<(Field, Text)>,
  speed_unit: SpeedUnit? = none,
  name: Text? = none,
  keep: Keep? = none,
}

pub fn Sheet.fill_part(edit self, part: Part) {
  for (field, text) in part.entries { @set_text(field, text) }
  if part.speed_unit is some(unit) { @step.speed_unit = unit }
  if part.name is some(name) { @step.name = name }
  if part.keep is some(keep) { @step.keep = keep }
}
