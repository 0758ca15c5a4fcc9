// The physics of a string of plasticine beads on springy legs. Each bead has a mass of 1.
import ./bounce { Bounce }
import ./geometry { Vector, limited, ramp, xy }
import ./props { Ground, Props, bare_floor }
import ./rhythm { Pair, Step, pair_count, tick_seconds }
import ./spine { Room, Spine, bead_count }

pub const bead_radius = 31.0
pub const head_radius = 45.0
pub const spacing = 46.0
pub const standing_height = 80.0

const head_height = 122.0
pub const gravity = 1900.0
const top_speed = 3200.0
const slowest_bump = 100.0

// Two beads that are further apart than this are joined by only a strand.
const thin_link = 1.7 * spacing

// A shoe has to rise this far before it can tap again, so a quiver isn't a drum roll.
const clearance = 12.0

// A pair that leaves a prop has flown clear of it once it's this far above what's under it. That's
// more than any prop's height, so slipping off an edge doesn't count.
const prop_clearance = 100.0

// A bead can be flattened against the ground to this much of its radius.
const splat = 0.8

// She's lifted onto a prop, or lowered from one, by this much in a tick.
const climb_per_tick = 2.5

// How she carries herself. `straighten` is how hard she works to lie level while she's off the
// ground, `friction` is how well her shoes grip it, and `legs` is how stiff they are.
//
// She's just as limp in both kinds of fall, so their rows are the same. They differ in that she
// dives head first only when `whipped` (see `posture`), and skips only when `flailing` (`skim`).
pub table Stance | straighten: F64 | friction: F64 | legs: F64 {
  upright        | 260.0           | 9.0           | 900.0
  flailing       | 9.0             | 5.0           | 300.0
  whipped        | 9.0             | 5.0           | 300.0
  sprawled       | 200.0           | 7.0           | 0.0
  dangling       | 12.0            | 5.0           | 700.0
  planking       | 300.0           | 5.0           | 700.0
}

fn Stance.is_falling(self) -> Bool { self is :flailing | :whipped }

// What's under a bead. Its shoes are held up at `height`, which lags behind the ground's while
// they're being lifted or lowered.
pub data Footing { ground: Ground = bare_floor, height: F64 = 0.0 } where 0.0 <= height <= 90.0

// Its height a tick from now.
pub fn Footing.next_height(self) -> F64 {
  @ground.height.clamp(@height - climb_per_tick, @height + climb_per_tick)
}

pub type Body {
  pub readonly spine: Spine,
  pub readonly velocities: List<Vector> = List.filled(bead_count, xy(0.0, 0.0)),
  pub readonly footings: List<Footing> = List.filled(bead_count, Footing {}),
  // Whether each pair of shoes is on its footing.
  pub readonly is_down: List<Bool> = List.filled(pair_count, true),
  // Whether each pair is down on a prop, or has left one without flying clear of it.
  is_at_a_prop: List<Bool> = List.filled(pair_count, false),
  bounce: Bounce = Bounce(),
  // This is 1 if her head is to the right, and -1 if it's to the left.
  pub readonly facing: F64 = 1.0,
}
  claim @is_down.size == pair_count and @footings.size == bead_count

pub fn Body.new(room: Room) -> Body {
  beads = List.filled_by(bead_count, i => xy(F64(pair_count / 2 - i) * spacing, -rest_height(i)))
  Body { spine: Spine(room, beads) }
}

pub fn rest_height(bead: Int) -> F64 {
  if bead == 0 { head_height } else { standing_height }
}

pub fn radius_of(bead: Int) -> F64 {
  if bead == 0 { head_radius } else { bead_radius }
}

pub fn Body.bead(self, index: Int) -> Vector { @spine.beads[index] }

// What carries a bead. Her head rides with her first pair.
pub fn Body.footing_of(self, bead: Int) -> Footing { @footings[max(bead, 1)] }

// How far a bead's shoes are above their footing. It's negative if their legs are bent.
pub fn Body.gap(self, bead: Int) -> F64 {
  -@bead(bead).y - standing_height - @footings[bead].height
}

// How high the lowest part of a bead is, with its legs straight. Her head has none.
fn Body.sole_height(self, bead: Int) -> F64 {
  -@bead(bead).y - if bead == 0 { splat * head_radius } else { standing_height }
}

// Near the ground, a link has enough slack to follow a step up or down. This is how much of that
// the link in front of a bead has taken up.
fn Body.drape(self, bead: Int) -> Vector {
  step = @footings[bead - 1].height - @footings[bead].height
  if bead == 1 or step == 0.0 { return xy(0.0, 0.0) }
  slack = step * ramp(min(@gap(bead - 1), @gap(bead)), 50.0, 0.0)
  xy(0.0, (@bead(bead).y - @bead(bead - 1).y).clamp(min(slack, 0.0), max(slack, 0.0)))
}

// From a bead to the one in front, without the drape. So she stands across a prop with no more
// strain than on the floor.
fn Body.link(self, bead: Int) -> Vector { @bead(bead - 1) - @bead(bead) + @drape(bead) }

pub fn Body.is_on_her_feet(self) -> Bool {
  claim result == not @is_down.has(false)

  @is_down.all(is_down => is_down)
}

pub fn Body.is_thin(self) -> Bool {
  for i in 1..bead_count {
    if @link(i).length() > thin_link { return true }
  }

  false
}

pub fn Body.push(edit self, bead: Int, change: Vector) {
  @velocities[bead] = limited(@velocities[bead] + change, top_speed)
}

// A pair is down from when it reaches its footing until it has risen clear of it. It has one
// footfall if it has just come down on top of something, and otherwise none.
spec fn Body.accounts_for(self, pair: Pair, was_down: [Bool], footfalls: [Step]) -> Bool {
  footing = @footings[pair + 1]
  gap = -@spine.beads[pair + 1].y - standing_height - footing.height
  was_up = was_down.get(pair) == false
  has_landed = was_up and @is_down[pair] and footing.height >= footing.ground.height
  @is_down[pair] == (gap <= if was_up { 0.0 } else { 12.0 })
    and footfalls.count(step => step.pair == pair) == if has_landed { 1 } else { 0 }
}

// Moves on by one tick, and returns the footfalls in it.
pub fn Body.tick(edit self, room: Room, props: Props, stance: Stance) -> List<Step> {
  claim identical(@spine.room, room)
  claim every step in result {
    step.surface == props.ground_at(@bead(step.pair + 1).x).surface
  }

  claim every pair in 0..pair_count { @accounts_for(pair, old @is_down, result) }

  // Shoes that come from above meet the very top of what's under them, so their landing is heard.
  claim every pair in 0..pair_count {
    ground = props.ground_at(@bead(pair + 1).x)
    if not (old @is_down)[pair]
        and -(old @spine).beads[pair + 1].y - standing_height >= ground.height {
      @footings[pair + 1] == Footing { ground, height: ground.height }
    }
  }

  @turn_if_reversed()
  @note_props()
  @spring_back(stance)
  for i, force in @forces(stance) {
    earlier_velocity = @velocities[i]
    @push(i, force * tick_seconds)
    if stance.is_falling() { @bump(i, earlier_velocity, props) }
  }

  var proposed = List<Vector>()
  for i in 0..bead_count { proposed.push(@travel(i, room, stance)) }
  soles = List.filled_by(bead_count, i => @sole_height(i))
  @spine = Spine(room, proposed)
  @footings = List.filled_by(bead_count, i => @find_footing(i, soles[i], props, stance))
  @touch_down(stance)
}

fn Body.turn_if_reversed(edit self) {
  if (@bead(0).x - @bead(pair_count).x) * @facing < -spacing { @facing = -@facing }
}

fn Body.note_props(edit self) {
  for pair in 0..pair_count {
    if @is_down[pair] {
      @is_at_a_prop[pair] = @footings[pair + 1].ground.surface != :floor
    } else if @gap(pair + 1) > prop_clearance {
      @is_at_a_prop[pair] = false
    }
  }
}

// The drum throws all of her up together, apart from any pair that has come to rest beside it.
fn Body.spring_back(edit self, stance: Stance) {
  if not stance.is_falling() { @bounce = Bounce() }
  speed = F64(@bounce.tick() else return)
  for bead in 0..bead_count {
    pair = max(bead - 1, 0)
    if @is_down[pair] and @footings[pair + 1].ground.surface != :drum { continue }
    @velocities[bead].y = min(@velocities[bead].y, -speed)
  }
}

fn Body.forces(self, stance: Stance) -> List<Vector> {
  var forces = List.filled_by(bead_count, i => @outside_force(i, stance))
  for i in 1..bead_count {
    pull = @link_force(i, stance)
    forces[i] += pull
    forces[i - 1] -= pull
  }

  for i in 2..bead_count - 1 {
    bend = @bend_force(i)
    forces[i - 1] -= bend
    forces[i] += bend * 2.0
    forces[i + 1] -= bend
  }

  forces
}

// The force on a bead from the one in front of it, which is part spring and part muscle.
fn Body.link_force(self, bead: Int, stance: Stance) -> Vector {
  link = @link(bead)
  parting = @velocities[bead - 1] - @velocities[bead]
  at_rest = xy(@facing * spacing, rest_height(bead) - rest_height(bead - 1))
  along = link.normalize_or_zero()
  stretch = link.length() - at_rest.length()

  // Beads that are in the wrong order can pass through each other, so she never stays in a knot.
  stiffness = if stretch > 0.0 { 1300.0 } else if link.x * @facing > 0.0 { 700.0 } else { 0.0 }
  spring = along * (stiffness * stretch + 11.0 * parting.dot(along))

  // Plasticine soaks up a squeeze, so her recoil doesn't carry her tail through her head.
  is_crumpling = link.x * @facing < spacing and parting.x * @facing < 0.0
  cushion = xy(if is_crumpling { 45.0 * parting.x } else { 0.0 }, 0.0)

  (pose, muscle) = @posture(bead, stance, at_rest)
  spring + cushion + (link - pose) * muscle + parting * min(1.0 + muscle * 0.07, 25.0)
}

// How she tries to hold the link in front of a bead, and how hard. After a whip she dives with her
// tail high, and each pair is let down by the one in front, which makes a roll. A pair that slips
// off a prop doesn't start that again, or she could teeter on its edge for ever.
fn Body.posture(self, bead: Int, stance: Stance, at_rest: Vector) -> (Vector, F64) {
  is_braced = bead == 1 or (@is_down[bead - 1] and @is_down[bead - 2])
  if is_braced { return (at_rest, max(stance.straighten, 240.0)) }
  is_diving = stance == :whipped and not @is_down[bead - 2] and not @is_at_a_prop[bead - 2]
  if is_diving { (xy(0.6 * @facing, 0.8) * spacing, 400.0) } else { (at_rest, stance.straighten) }
}

// The force that smooths out a kink at this bead.
fn Body.bend_force(self, bead: Int) -> Vector {
  bend = @bead(bead - 1) + @bead(bead + 1) - @bead(bead) * 2.0 + @drape(bead) - @drape(bead + 1)
  bending = @velocities[bead - 1] + @velocities[bead + 1] - @velocities[bead] * 2.0
  bend * 160.0 + bending * 3.0
}

// The force on a bead from gravity, the air and its own legs.
fn Body.outside_force(self, bead: Int, stance: Stance) -> Vector {
  velocity = @velocities[bead]
  crouch = -@gap(bead)

  // When she's lifted like a ballerina, the hand takes all of her weight.
  var force = if stance == :planking { velocity * -2.0 } else { xy(0.0, gravity) - velocity * 0.25 }

  // Her legs would soak up a bounce, so they hang loose while the drum is throwing her.
  is_springing = @bounce.launch is not none
    and velocity.y < -slowest_bump
    and @footings[bead].ground.surface == :drum
  if bead > 0 and crouch > 0.0 and not is_springing {
    force -= xy(velocity.x * stance.friction, crouch * stance.legs + velocity.y * 30.0)
  } else if stance.is_falling() and @is_down.has(true) {
    // Once one pair is down she teeters on it, which spreads a landing out enough to be heard.
    force.y -= max(velocity.y - 260.0, 0.0) * 45.0
  }

  force
}

// Returns where a bead goes next. It bounces off the curtains, and splats on its footing. That
// carries it up or down without giving it any speed, so it's never launched.
fn Body.travel(edit self, bead: Int, room: Room, stance: Stance) -> Vector {
  radius = radius_of(bead)
  carrier = @footing_of(bead)
  lift = xy(0.0, carrier.height - carrier.next_height())
  free = @bead(bead) + @velocities[bead] * tick_seconds + lift
  (side, bottom) = (room.half_width - radius, -splat * radius - @footings[bead].next_height())
  next = xy(free.x.clamp(-side, side), free.y.clamp(radius - room.height, bottom))
  edit velocity = @velocities[bead]
  if (free.x - next.x) * velocity.x > 0.0 {
    velocity.x *= if stance.is_falling() { -0.8 } else { 0.0 }
  }

  if (free.y - next.y) * velocity.y > 0.0 { velocity.y = 0.0 }
  next
}

// A prop's side turns back a bead that runs into it, or is falling past it. One that's only pushed
// or pulled against it climbs it instead, so she can't be wedged. So this goes by the velocity that
// it had before this tick's forces, since a hard push could otherwise pass for a run.
fn Body.bump(edit self, bead: Int, earlier_velocity: Vector, props: Props) {
  (x, speed) = (@bead(bead).x, @velocities[bead].x)
  if max(earlier_velocity.x * speed.sign(), earlier_velocity.y) < slowest_bump { return }
  ahead = props.ground_at(x + speed * tick_seconds)
  if ahead.height > max(props.ground_at(x).height, @sole_height(bead)) {
    @velocities[bead].x = -0.4 * speed
  }
}

// The footing of a bead that has just moved, and whose soles were at this height.
fn Body.find_footing(self, bead: Int, sole: F64, props: Props, stance: Stance) -> Footing {
  (x, before) = (@bead(bead).x, @footings[bead])
  (ground, reached) = (props.ground_at(x), before.next_height())

  // In a crash, a pair that loses its ground falls. At any other time it's lowered, and one that's
  // balanced on an edge keeps to the side that it was on.
  if bead > 0 and @is_down[bead - 1] and not stance.is_falling() {
    if ground != before.ground
        and [x - 1.0, x + 1.0].any(near => props.ground_at(near) == before.ground) {
      return Footing { ..before, height: reached }
    }

    if reached > ground.height { return Footing { ground, height: reached } }
  }

  // Shoes that came into a prop from the side have to climb out of it.
  Footing { ground, height: min(ground.height, max(reached, sole)) }
}

fn Body.touch_down(edit self, stance: Stance) -> List<Step> {
  claim identical(@spine, old @spine) and identical(@footings, old @footings)
  claim every step in result { step.surface == @footings[step.pair + 1].ground.surface }
  claim every pair in 0..pair_count { @accounts_for(pair, old @is_down, result) }

  var footfalls = List<Step>()
  for pair in 0..pair_count {
    invariant every done in 0..pair { @accounts_for(done, old @is_down, footfalls) }
    invariant every rest in pair..pair_count { @is_down[rest] == old @is_down[rest] }
    invariant every step in footfalls { step.pair < pair }

    (gap, footing) = (@gap(pair + 1), @footings[pair + 1])
    if gap > clearance { @is_down[pair] = false }
    if gap > 0.0 or @is_down[pair] { continue }
    @is_down[pair] = true
    if footing.height < footing.ground.height { continue }
    force = (20.0 + @velocities[pair + 1].length() / 13.0).to_int_clamped(20, 100)
    footfalls.push(Step { pair, force, surface: footing.ground.surface })
    if stance.is_falling() and footing.ground.surface == :drum {
      @bounce.strike(@velocities[pair + 1].y.to_int_clamped(0, 3200))
    }

    if stance == :flailing and footing.ground.surface == :floor { @skim(pair + 1) }
  }

  footfalls
}

// A pair that hits the floor at a run skips like a stone. One that drops straight down stays down.
fn Body.skim(edit self, bead: Int) {
  edit velocity = @velocities[bead]
  if velocity.x.abs() > 380.0 {
    velocity = xy(velocity.x * 0.7, -min(velocity.x.abs(), 650.0))
  }
}
