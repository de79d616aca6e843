// The pieces of a kick's picture. Everything inside a Field is drawn in the barn's own frame, and
// the Field turns and mirrors it as a whole, so a mirror image can't differ from its original.
import ./arc { Point, Progress }
import ./fairness { field_bottom, field_half_width, field_top }
import ./kick { Kick, Spot, ball_radius, half_length }
import ./scenery { Hay, Meadow }
import ./shot { Shot }

const field_width = 2.0 * field_half_width
const field_height = field_bottom - field_top
const stripe_gap = 50

pub view Field(shot: Shot, children: view(), ...svg) {
  <svg class="field" viewBox="{-field_half_width} {field_top} {field_width} {field_height}" ...>
    <g class="mirror" transform="scale({if shot.is_mirrored { -1 } else { 1 }} 1)">
      <Meadow/>
      <g class="tilt" transform="rotate({shot.kick.tilt()})">children()</g>
    </g>
  </svg>
}

// The stretch of the far wall around a gap. It shows 3 m of the field, or more if the gap needs it.
pub view CloseUp(kick: Kick, spot: Spot, children: view()) {
  live ends =
    [spot, kick.exit_spot()].map(x => kick.on_field(Point { x: F64(x), y: -kick.half_width() }))
  live span = @ends[1] - @ends[0]
  live height = max(150.0, max(@span.x.abs() / 2.0, @span.y.abs()) + 70.0)
  live corner = (@ends[0] + @ends[1]).scale(0.5) - Point { x: @height, y: @height / 2.0 }

  <svg
    class="close-up"
    viewBox="{@corner.x} {@corner.y} {2.0 * @height} {@height}"
    aria-hidden="true"
  >
    <g transform="rotate({kick.tilt()})">children()</g>
  </svg>
}

// The point of the field that's under the pointer, for an event on a Field.
pub fn point_under(event: PointerEvent) -> Point {
  scale = field_width / event.width
  Point { x: event.x * scale - field_half_width, y: event.y * scale + field_top }
}

// The children are at ground level, so the roof hides them until it's opened.
pub view Barn(kick: Kick, is_open: Bool, children: view()) {
  live top = -kick.half_width()
  live width = kick.setup.width.centimeters

  <rect
    class="shadow"
    x={-half_length - 34}
    y={@top + 20.0}
    width={2 * half_length + 68}
    height={@width + 16}
    rx="30"
  />
  <rect class="floor" x={-half_length} y={@top} width={2 * half_length} height={@width}/>
  <Hay top={@top}/>
  children()
  <g class="roof" class.open={is_open}>
    <rect class="tiles" x={-half_length} y={@top} width={2 * half_length} height={@width}/>
    <path class="stripes" d={stripes(kick)}/>
    <rect class="slope" x={-half_length} y="0" width={2 * half_length} height={-@top}/>
  </g>
  <rect class="walls" x={-half_length} y={@top} width={2 * half_length} height={@width}/>
}

fn stripes(kick: Kick) -> Text {
  width = kick.setup.width.centimeters
  var path = ""
  match kick.setup.roof {
    :plain => {}
    :lengthwise => for y in -width / 2 + stripe_gap..width / 2 by stripe_gap {
      path.add("M{-half_length} {y}H{half_length}")
    }
    :crosswise => for x in -half_length + stripe_gap..half_length by stripe_gap {
      path.add("M{x} {-width / 2}v{width}")
    }
  }

  path
}

// The chalk that the ball has left by the time it has reached `until`.
pub view Trail(kick: Kick, until: Progress) {
  <Stretch class="approach" kick={kick} from={kick.start()} to={min(until, kick.entry())}/>
  <Stretch class="hidden" kick={kick} from={kick.entry()} to={min(until, kick.exit())}/>
  <Stretch class="beyond" kick={kick} from={kick.exit()} to={until}/>
}

pub view Stretch(kick: Kick, from: Progress, to: Progress, ...polyline) {
  if from < to {
    <polyline class="trail" points={kick.arc().points(from, to).map(coordinates).join(" ")} .../>
  }
}

fn coordinates(point: Point) -> Text { "{point.x.to_fixed(1)},{point.y.to_fixed(1)}" }

pub view Ball(kick: Kick, at: Progress) {
  <g class="ball" transform="translate({coordinates(kick.point(at))}) rotate({at.round()})">
    <circle r={ball_radius}/>
    <path d="M0 -9l9 6l-4 11h-10l-4 -11zM0 -18v-6M17 -6l6 -2M11 15l3 4M-11 15l-3 4M-17 -6l-6 -2"/>
  </g>
}

// The farmhand is drawn facing up, and then turned to face the way that the ball sets off.
pub view Farmhand(kick: Kick, is_kicking: Bool = false) {
  live facing = kick.arc().drift(kick.start()).atan().to_degrees()

  <g transform="translate({coordinates(kick.point(kick.start()))}) rotate({@facing.round()})">
    <g class="farmhand" class.kicking={is_kicking}>
      <ellipse class="shadow" cx="4" cy="100" rx="74" ry="50"/>
      <rect class="boot" x="-2" y="22" width="26" height="70" rx="13"/>
      <rect class="boot" x="-36" y="56" width="26" height="50" rx="13"/>
      <path class="hands" d="M-68 66h0M66 118h0"/>
      <path class="shirt" d="M-62 76q20 18 62 16t60 16"/>
      <circle class="brim" cy="94" r="43"/>
      <circle class="crown" cy="94" r="23"/>
    </g>
  </g>
}

// This shows where a mark can go.
pub view FarWall(kick: Kick) {
  live y = -kick.half_width()

  <line class="far-wall" x1={-half_length} y1={@y} x2={half_length} y2={@y}/>
}

// The player's mark is a ring, since a pin or a flag would add a slanted line of its own.
pub view Mark(kick: Kick, spot: Spot) {
  <g class="mark" transform="translate({spot},{-kick.half_width()})">
    <circle class="halo" r="44"/>
    <circle class="ring" r="44"/>
    <circle class="dot" r="10"/>
  </g>
}

// The stretch of the far wall between a spot and where the ball really comes out.
pub view Gap(kick: Kick, spot: Spot) {
  live y = -kick.half_width()

  <line class="gap" x1={spot} y1={@y} x2={kick.exit_spot()} y2={@y}/>
}
