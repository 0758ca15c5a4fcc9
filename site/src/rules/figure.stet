// Her pose at one moment, which is the physics with the dance laid over it. It's both what's
// drawn and what can be grabbed.
import math { pi, tau }
import ./body { Body, bead_radius, head_radius, spacing, standing_height }
import ./geometry { Vector, angle_of, arch, heading, limited, ramp, xy }
import ./grip { Part }
import ./mood { flourishing, mood_of }
import ./props { Prop, Props }
import ./red_shoe { red_pair }
import ./rhythm { pair_count }
import ./show { Show }
import ./world { Dent, World }

// The floor is seen from a little above, so near shoes are this much lower, and far ones higher.
pub const track = 10.0

// The ticks for which a pair is in the air before a tap.
const windup = 56

// `sole` is the middle of the underside.
pub data Shoe { sole: Vector, tilt: F64 }

pub data Segment {
  center: Vector,
  // The direction toward her head.
  angle: F64,
  stretch: F64,
  squash: F64,
  near: Shoe,
  far: Shoe,
}

// A curve, measured from the middle of her head before it nods.
pub data Antenna { root: Vector, bend: Vector, tip: Vector }

pub data Figure {
  head: Vector,
  nod: F64,
  // This goes from -1 to 1 as she turns her face from left to right.
  turn: F64,
  antennae: List<Antenna>,
  segments: List<Segment>,
}

pub fn Figure.new(world: World) -> Figure {
  body = world.body
  var segments = List.filled_by(pair_count, pair => pose_segment(world, pair))
  segments[red_pair].near = pose_red_shoe(world, segments[red_pair].near)
  neck = body.bead(0) - body.bead(1)
  turn = (neck.x / 30.0).clamp(-1.0, 1.0)
  sway = (world.seconds() * (if world.show.act == :dancing { 7.0 } else { 1.7 })).sin()
  bow = bow_depth(world.show)
  head = segments[0].center + neck + xy(turn * 16.0 * bow + 2.0 * sway, 52.0 * bow)
  antennae = [-1.0, 1.0].map(side => pose_antenna(world, side))
  Figure { head, nod: turn * 0.85 * bow + 0.06 * sway, turn, antennae, segments }
}

fn pose_antenna(world: World, side: F64) -> Antenna {
  mood = mood_of(world)
  twirl = flourishing(world)
  circle = heading(twirl * 2.5 * tau) * xy(side, 1.0) * 34.0 + xy(side * 12.0, -16.0)
  sway = xy((world.seconds() * 3.1 + side).sin(), (world.seconds() * 4.3).cos()) * 4.0
  drag = limited(world.body.velocities[0] * 0.05, 45.0)
  at_rest = xy(side * (72.0 - 30.0 * mood.perk), -28.0 - 82.0 * mood.perk)
  tip = at_rest + circle * arch(twirl, 0.0, 1.0).sqrt() + sway - drag
  Antenna { root: xy(side * 23.0, -32.0), bend: xy(side * 32.0, -88.0), tip }
}

// How deep her bow is, from 0 to 1.
pub fn bow_depth(show: Show) -> F64 {
  if show.act != :bowing { return 0.0 }
  ramp(show.progress(), 0.25, 0.45) - ramp(show.progress(), 0.75, 1.0)
}

// She rears up when she has her idea, and again before a bow, in which her tail goes up instead.
fn rearing(show: Show, pair: Int) -> F64 {
  front = ramp(F64(pair), 4.0, -1.0)
  match show.act {
    :inspired => 70.0 * front * arch(show.progress(), 0.0, 1.0).sqrt()
    :bowing => {
      tail = ramp(F64(pair), 5.0, 11.0)
      75.0 * front * arch(show.progress(), 0.0, 0.4)
        + (70.0 * tail - 26.0 * front) * bow_depth(show)
    }
    else => 0.0
  }
}

// How high the dance lifts a pair's shoes and its bead. Both are back at 0 just at the tap.
fn dance_lift(show: Show, pair: Int) -> (F64, F64) {
  lesson = show.lesson() else return (0.0, 0.0)
  (taps, beat) = (lesson.rhythm.taps[..], show.beat())
  next = taps.first_where(tap => tap.step.pair == pair and tap.at >= beat) else return (0.0, 0.0)
  previous = taps.last_where(tap => tap.step.pair == pair and tap.at < beat)
  time = min(windup, next.at - (previous?.at else -windup))
  swing = arch((F64(next.at - beat) / F64(time)).pow(0.7), 0.0, 1.0)

  // The more pairs come down together, the higher she leaps.
  together = taps.count(tap => (tap.at - next.at).abs() <= 8)
  leap = 8.0 * F64(together - 1)
  kick = 26.0 + 26.0 * next.step.strength()
  ((kick + leap) * swing, (0.6 * kick + leap) * swing)
}

// A tap flattens a bead at once, and it wobbles back.
fn squash_of(world: World, pair: Int) -> F64 {
  tap = world.latest_taps[pair] else return 0.0
  age = F64(world.now - tap.at)
  (0.45 + 0.7 * tap.step.strength()) * ramp(age, 0.0, 5.0) * (-age / 30.0).exp()
    * (age * pi / 56.0).cos()
}

fn pose_segment(world: World, pair: Int) -> Segment {
  body = world.body
  bead = pair + 1
  behind = min(bead + 1, pair_count)
  span = (body.bead(bead - 1) - body.bead(behind)) / F64(behind - pair)
  (shoe_lift, bead_lift) = dance_lift(world.show, pair)
  rear = rearing(world.show, pair)
  squash = squash_of(world, pair)
  breath = 1.8 * (world.seconds() * 2.6 - F64(pair) * 0.7).sin()
  center = body.bead(bead) + xy(0.0, 24.0 * squash + breath - bead_lift - rear)
  lift = shoe_lift + max(rear, 0.0)
  Segment {
    center: xy(center.x, min(center.y, -0.6 * bead_radius - standing_level(world, pair))),
    angle: angle_of(span),
    stretch: (span.length() / spacing).clamp(0.75, 3.2),
    squash,
    near: pose_shoe(world, pair, span, 1.0, lift),
    far: pose_shoe(world, pair, span, -1.0, lift),
  }
}

// How far the drum's skin is pushed in by one dent, from 0 to 1.
pub fn give_of(dent: Dent, now: Int) -> F64 {
  age = F64(now - dent.made_at)
  (0.4 + 0.6 * dent.strength) * ramp(age, 0.0, 4.0) * ramp(age, 50.0, 6.0)
}

// How far the top of the drum has sunk.
pub fn drum_sag(world: World) -> F64 {
  16.0 * (world.drum_dents.map(dent => give_of(dent, world.now)).max() else 0.0)
}

// How high a pair's shoes are drawn when they're down. They step onto a prop before she has been
// lifted onto it, so they're never seen inside it.
fn standing_level(world: World, pair: Int) -> F64 {
  footing = world.body.footings[pair + 1]
  max(footing.height, footing.ground.height)
}

// `side` is 1 for a near shoe and -1 for a far one. Legs thrash in the air, but near the floor they
// point straight down, so that a shoe is seen to land at the tick at which it's heard.
fn pose_shoe(world: World, pair: Int, span: Vector, side: F64, lift: F64) -> Shoe {
  (body, props) = (world.body, world.props())
  hip = body.bead(pair + 1)
  stance = xy(-7.0 * side * body.facing, side * track - lift)
  if world.grip is some(grip) and grip.anchors[pair] is some(anchor) {
    sole = xy(anchor, -props.ground_at(anchor).height)
    return Shoe { sole: kept_out(props, sole, stance, anchor), tilt: -lift / 130.0 }
  }

  height = body.gap(pair + 1)
  freedom = ramp(height, 0.0, 60.0)
  thrash = (world.seconds() * 15.0 + F64(pair) * 1.3 + side).sin() * freedom
  leg = xy(0.0, standing_height).mix(loose_leg(body, pair, span, side), freedom)
  splay = max(-height - 16.0, 0.0) * side * xy(-0.3 * body.facing, 0.7)
  is_on_the_drum = body.footings[pair + 1].ground.surface == :drum
  sag = xy(0.0, if is_on_the_drum { drum_sag(world) * (1.0 - freedom) } else { 0.0 })
  sole = xy(hip.x + leg.x + 11.0 * thrash, min(hip.y + leg.y, -standing_level(world, pair)))
  Shoe {
    sole: kept_out(props, sole, stance + splay + sag, hip.x),
    tilt: 0.4 * thrash + 0.2 * freedom - lift / 130.0,
  }
}

// Moves a sole by `offset`. If that would put it in the side of a prop, it's tucked under its hip.
fn kept_out(props: Props, sole: Vector, offset: Vector, hip: F64) -> Vector {
  moved = sole + offset
  if props.ground_at(moved.x).height > -sole.y { xy(hip, moved.y) } else { moved }
}

// Legs trail behind her, and stick out to both sides when she hangs straight down.
fn loose_leg(body: Body, pair: Int, span: Vector, side: F64) -> Vector {
  along = span.normalize_or_zero()
  sideways = along.perpendicular() * side * 62.0 + xy(0.0, 36.0)
  leg = xy(0.0, standing_height - 4.0).mix(sideways, ramp(along.y.abs(), 0.55, 0.95))
  leg - limited(body.velocities[pair + 1] * 0.02, 22.0)
}

fn pose_red_shoe(world: World, obedient: Shoe) -> Shoe {
  if world.grip is some(grip) and grip.part == :red_shoe {
    return Shoe {
      sole: grip.hand + xy(0.0, track + 4.0),
      tilt: 0.13 * (world.seconds() * 4.0).sin(),
    }
  }

  countdown = F64(world.red_shoe.countdown(world.show) else return obedient)
  out_of_line = ramp(countdown, 110.0, 60.0) * ramp(countdown, -45.0, -15.0)
  kick = arch(countdown, 0.0, 44.0).sqrt()
  offset = xy(-14.0 * world.body.facing, 26.0) * out_of_line - xy(0.0, 46.0 * kick)
  Shoe { sole: obedient.sole + offset, tilt: obedient.tilt - 0.7 * kick }
}

pub fn Figure.red_shoe(self) -> Vector { @segments[red_pair].near.sole - xy(0.0, 12.0) }

// The part of her that's at a point, or the nearest one if that's within `slack` of it.
pub fn Figure.part_at(self, point: Vector, slack: F64) -> Part? {
  var spots: List<(Part, Vector, F64)> = [
    (:red_shoe, @red_shoe(), 30.0),
    (:bead(0), @head, head_radius),
    (:bead(0), @head - xy(0.0, 75.0), 40.0),
  ]
  for antenna in @antennae {
    for place in [antenna.bend, antenna.bend.mix(antenna.tip, 0.5), antenna.tip] {
      spots.push((:bead(0), @head + place.rotate(heading(@nod)), 18.0))
    }
  }

  for pair, segment in @segments {
    spots.push((:bead(pair + 1), segment.center, bead_radius * max(segment.stretch, 1.0)))
    for shoe in [segment.near, segment.far] {
      spots.push((:bead(pair + 1), shoe.sole - xy(0.0, 12.0), 18.0))
    }
  }

  gaps = spots.map(((part, center, radius)) => (part, (point - center).length() - radius))
  (part, gap) = try gaps.min_by(spot => spot.1)
  if gap <= slack { part } else { none }
}

pub type Target = her(Part) | prop(Prop)

// What a press takes hold of. A press on her comes first. But one that's only near her gives way to
// a prop that it's on, or on a small screen her shoes would hide the drum.
pub fn target_at(world: World, point: Vector, slack: F64) -> Target? {
  (figure, props) = (Figure(world), world.props())
  if figure.part_at(point, min(slack, 5.0)) is some(part) { return Target.her(part) }
  if props.prop_at(point, 0.0) is some(prop) { return Target.prop(prop) }
  if figure.part_at(point, slack) is some(part) { return Target.her(part) }
  props.prop_at(point, slack).map(prop => Target.prop(prop))
}
