// The entries that every step shares, valid or not, and the centrifuge that they describe.
import ./field { Field }
import ./gaps { Gaps }
import ./grain_row { GrainRow }
import ./speed { Dial, Rating }
import ./spin { Centrifuge, Column }
import ./timer { Timer }
import ./units { Measure, RatedDensity, TopSpeed, TubeRating }

pub data Shared {
  typed: Map<Field, Text>,
  dial: Dial = :fifties,
  timer: Timer = :seconds,
  pairs_only: Bool = false,
  grains: List<GrainRow> = [],
  grain_gaps: Gaps = Gaps(),
  // A rotor may really have the example's top speed, so the figure alone doesn't show whose it is.
  was_top_speed_typed: Bool = false,
}

pub fn Shared.text(self, field: Field) -> Text { @typed.get(field) else "" }

fn Shared.number(self, field: Field) -> Measure? { field.scale.read(@text(field)) }

pub fn Shared.whole(self, field: Field) -> Int? { field.scale.read_whole(@text(field)) }

// The number that's typed in a field. Claims use this and not `number` or `whole`, so that a slip
// in one of those can't change what a claim means.
pub spec fn Shared.entered(self, field: Field) -> Measure? { field.scale.read(@text(field)) }

pub spec fn Shared.entered_whole(self, field: Field) -> Int? {
  number = @entered(field) else return none
  number.units / 1000
}

pub fn Shared.own_column(self) -> Column? {
  Column.between(@number(:own_surface), @number(:own_bottom))
}

pub fn Shared.centrifuge(self) -> Centrifuge? {
  claim if result is some(found) {
    @entered(:own_surface) == found.column.surface
      and @entered(:own_bottom) == found.column.bottom
      and @entered_whole(:top_speed) == found.rating.top_speed
      and @entered(:rated_density) == found.rating.density
      and found.dial == @dial
      and found.timer == @timer
  }

  claim if result is some(found) {
    match found.tubes {
      some(rating) => not @text(:tube_rating).is_blank() and @entered_whole(:tube_rating) == rating
      none => @text(:tube_rating).is_blank()
    }
  }

  Centrifuge {
    column: try @own_column(),
    dial: @dial,
    timer: @timer,
    rating: Rating {
      top_speed: try TopSpeed.of(try @whole(:top_speed)),
      density: try RatedDensity.of(try @number(:rated_density)),
    },
    tubes: if @text(:tube_rating).is_blank() {
      none
    } else {
      some(try TubeRating.of(try @whole(:tube_rating)))
    },
  }
}

// A rotor's two radii as they're typed, in the same order as a Column's.
pub data TypedRadii { surface: Text, bottom: Text }

pub fn Shared.method_radii(self) -> TypedRadii {
  TypedRadii { surface: @text(:method_surface), bottom: @text(:method_bottom) }
}

pub fn Shared.set_method_radii(edit self, radii: TypedRadii) {
  @typed[:method_bottom] = radii.bottom
  @typed[:method_surface] = radii.surface
}
