// The method's tube beside the technician's, both hanging from the axis. Distances from the axis
// are to scale, and widths aren't.
import ./grain_row { GrainRow }
import ./scales
import ./settling { Grain, Liquid }
import ./spin { Column, Spin, Transfer }
import ./units { to_float }
import ./words

// Lengths are in the drawing's units.
const axis_y = 46.0
const reach = 340.0
const half_width = 48.0
const half_tip = 13.0
const dots_per_grain = 24

// The heights of a tube's parts. Below its shoulder, it narrows to a tip.
data Outline { mouth: F64, surface: F64, shoulder: F64, bottom: F64 }

fn Outline.new(column: Column, units_per_mm: F64) -> Outline {
  surface = axis_y + to_float(column.surface) * units_per_mm
  bottom = axis_y + to_float(column.bottom) * units_per_mm
  shoulder = bottom - min(52.0, 0.35 * (bottom - surface))
  Outline { mouth: max(axis_y + 2.0, surface - 34.0), surface, shoulder, bottom }
}

// The tube's walls, from a height down to its tip and back up.
fn Outline.path_from(self, top: F64) -> Text {
  "M {-half_width} {top} V {@shoulder} L {-half_tip} {@bottom} H {half_tip} L {half_width} {@shoulder} V {top}"
}

fn Outline.half_width_at(self, y: F64) -> F64 {
  narrowing = max(0.0, y - @shoulder) / (@bottom - @shoulder)
  half_width - narrowing * (half_width - half_tip)
}

// One drawn grain. `across` goes from -1 to 1, and `heap` is its place in a layer that has arrived.
data Dot { start: F64, across: F64, heap: F64 }

// A kind's dots start evenly spread through the depth. Steps of an irrational size scatter them in
// the other directions without leaving clumps.
fn dots_for(id: Int) -> List<Dot> {
  List.filled_by(dots_per_grain, at => {
    turn = F64(at + id * dots_per_grain)
    Dot {
      start: (F64(at) + (turn * 0.7549).floor_mod(1.0)) / F64(dots_per_grain),
      across: 2.0 * (turn * 0.618).floor_mod(1.0) - 1.0,
      heap: (turn * 0.4142).floor_mod(1.0),
    }
  })
}

// Dots stop a little short of each end, so that they heap up and don't hide each other.
fn Outline.place(self, dot: Dot, depth: F64) -> (F64, F64) {
  margin = min(1.0, (@bottom - @surface) / 120.0) * (4.0 + 15.0 * dot.heap)
  (top, low) = (@surface + margin, @bottom - margin)
  y = top + depth * (low - top)
  ((dot.across * (@half_width_at(y) - 7.0)).round_to(1), y.round_to(1))
}

fn dot_radius(grain: Grain) -> F64 {
  (1.6 + 1.3 * to_float(grain.diameter).log10()).clamp(1.5, 4.5)
}

// `elapsed` is the part of each spin that has gone by, from 0 to 1.
pub view TubeDrawing(method: Spin, own: Transfer, liquid: Liquid, rows: [GrainRow], elapsed: F64) {
  units_per_mm = reach / to_float(max(method.column.bottom, own.spin.column.bottom))

  <svg
    class="tubes"
    viewBox="0 0 400 400"
    role="img"
    aria-label="The grains in the method's tube and in yours"
  >
    <line class="axis" x1="0" x2="400" y1={axis_y} y2={axis_y}/>
    <text class="mark" x="0" y={axis_y + 10.0}>"axis"</text>
    <g id="method-tube" transform="translate(128 0)">
      <Tube
        title="The method"
        setting={words.method_rpm(method)}
        spin={method}
        side={-1.0}
        units_per_mm={units_per_mm}
        liquid={liquid}
        rows={rows}
        elapsed={elapsed}
      />
    </g>
    <g id="own-tube" transform="translate(272 0)">
      <Tube
        title="Your rotor"
        setting={words.rpm(own.rpm)}
        spin={own.spin}
        side={1.0}
        units_per_mm={units_per_mm}
        liquid={liquid}
        rows={rows}
        elapsed={elapsed}
      />
    </g>
  </svg>
}

// The radii are written on the tube's left if `side` is -1, and on its right if it's 1.
view Tube(
  title: Str,
  setting: Str,
  spin: Spin,
  side: F64,
  units_per_mm: F64,
  liquid: Liquid,
  rows: [GrainRow],
  elapsed: F64,
) {
  outline = Outline(spin.column, units_per_mm)
  seconds = elapsed * F64(spin.seconds)

  <text class="title" y="10">{title}</text>
  <text class="setting" y="29">{setting}</text>
  <line class="arm" y1={axis_y} y2={outline.mouth}/>
  <circle class="pivot" cy={axis_y} r="4"/>
  <path class="liquid" d={outline.path_from(outline.surface)}/>
  <line class="surface" x1={-half_width} x2={half_width} y1={outline.surface} y2={outline.surface}/>
  for row in rows {
    grain = row.grain() else continue
    <g class="dots grain-{row.id}">
      for at, dot in dots_for(row.id) key at {
        (x, y) = outline.place(dot, settling.depth_after(grain, liquid, spin, dot.start, seconds))
        <circle cx={x} cy={y} r={dot_radius(grain)}/>
      }
    </g>
  }
  <path class="glass" d={outline.path_from(outline.mouth)}/>
  <rect
    class="cap"
    x={-half_width - 4.0}
    y={outline.mouth}
    width={2.0 * half_width + 8.0}
    height={min(12.0, outline.surface - outline.mouth + 2.0)}
    rx="3"
  />
  <Radius radius={spin.column.surface} y={min(outline.surface, outline.bottom - 14.0)} side={side}/>
  <Radius radius={spin.column.bottom} y={outline.bottom} side={side}/>
}

view Radius(radius: units.Millimeters, y: F64, side: F64) {
  <line class="tick" x1={side * (half_width + 3.0)} x2={side * (half_width + 11.0)} y1={y} y2={y}/>
  <text class="mark radius" class.left={side < 0.0} x={side * (half_width + 15.0)} y={y}>
    "{scales.plain(radius)} mm"
  </text>
}
