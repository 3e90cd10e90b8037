// The rotor from above. Hole 1 is at the top, and the numbers go clockwise.
import ./dummies { Filling }
import ./loading { Hole, Run }
import ./pattern { Group }

// Distances from the axis, in the drawing's units.
const rim_radius = 198.0
const body_radius = 174.0

fn place(hole: Int, hole_count: Int, radius: F64) -> (F64, F64) {
  angle = (360.0 * F64(hole) / F64(hole_count)).to_radians()
  ((radius * angle.sin()).round_to(2), (-radius * angle.cos()).round_to(2))
}

// Holes are as large as they can be without touching their neighbors.
fn hole_radius(hole_count: Int) -> F64 { min(27.0, 460.0 / F64(hole_count + 2)) }

// The radius of the circle that the holes are on.
fn ring(hole_count: Int) -> F64 { body_radius - 7.0 - hole_radius(hole_count) }

fn corners(holes: [Int], hole_count: Int) -> Text {
  holes.map(hole => place(hole, hole_count, ring(hole_count))).map(((x, y)) => "{x},{y}").join(" ")
}

// If a group is `picked`, the others fade.
pub view RotorDrawing(run: Run, picked: Group?, filling: Filling) {
  count = run.holes.size

  <svg
    class="rotor"
    viewBox="-200 -200 400 400"
    role="img"
    aria-label="The loaded rotor, from above"
  >
    <circle class="rim" r={rim_radius}/>
    <circle class="body" r={body_radius}/>
    for group, holes in run.groups() {
      <polygon
        class.pair={holes.size == 2}
        class.faded={picked is not none and picked != group}
        stroke-width={min(2.0, hole_radius(count) / 10.0)}
        points={corners(holes, count)}
      />
    }
    <circle class="hub" r="19"/>
    <circle class="axis" r="5"/>
    for at, hole in run.holes key at {
      group = run.pattern.holes[at]
      <g
        class.pair={group is some(it) and 2 * it.step == count}
        class.faded={picked is not none and picked != group}
      >
        <HoleDrawing hole={hole} at={at} count={count} filling={filling}/>
      </g>
    }
  </svg>
}

view HoleDrawing(hole: Hole, at: Int, count: Int, filling: Filling) {
  radius = hole_radius(count)
  (x, y) = place(at, count, ring(count))
  (number_x, number_y) = place(at, count, (body_radius + rim_radius) / 2.0)

  <text class="hole-number" x={number_x} y={number_y} font-size={min(14.0, radius * 1.5)}>
    "{at + 1}"
  </text>
  match hole {
    :empty => <circle class="vacant" cx={x} cy={y} r={radius}/>
    :dummy => {
      <circle class="tube dummy" cx={x} cy={y} r={radius}/>
      <text class="tube-label dummy" x={x} y={y} font-size={radius * 0.66}>{filling.label}</text>
    }
    :sample(number) => {
      <circle class="tube" cx={x} cy={y} r={radius}/>
      <text class="tube-label" x={x} y={y} font-size={radius * 0.72}>"S{number}"</text>
    }
  }
}
