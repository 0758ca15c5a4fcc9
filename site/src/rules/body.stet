// The physics of a string of plasticine beads on springy legs. Each bead has a mass of 1.
import ./geometry { Vector, limited, xy }
import ./rhythm { Pair, Step, pair_count, tick_seconds }
import ./spine { Room, Spine, bead_count }

pub const bead_radius = 31.0
pub const head_radius = 45.0
pub const spacing = 46.0
pub const standing_height = 80.0

const head_height = 122.0
pub const gravity = 1900.0
const top_speed = 3200.0

// Two beads that are further apart than this are joined by only a strand.
const thin_link = 1.7 * spacing

// A shoe has to rise this far before it can tap again, so a quiver isn't a drum roll.
const clearance = 12.0

// How she carries herself. `straighten` is how hard she works to lie level while she's off the
// floor, `friction` is how well her shoes grip it, and `legs` is how stiff they are.
pub table Stance | straighten: F64 | friction: F64 | legs: F64 {
  upright        | 260.0           | 9.0           | 900.0
  flailing       | 9.0             | 5.0           | 300.0
  whipped        | 9.0             | 5.0           | 300.0
  sprawled       | 200.0           | 7.0           | 0.0
  dangling       | 12.0            | 5.0           | 700.0
  planking       | 300.0           | 5.0           | 700.0
}

fn Stance.is_falling(self) -> Bool { self is :flailing | :whipped }

pub type Body {
  pub readonly spine: Spine,
  pub readonly velocities: List<Vector> = List.filled(bead_count, xy(0.0, 0.0)),
  // Whether each pair of shoes is on the floor.
  pub readonly is_down: List<Bool> = List.filled(pair_count, true),
  // This is 1 if her head is to the right, and -1 if it's to the left.
  pub readonly facing: F64 = 1.0,
}
  claim @is_down.size == pair_count

pub fn Body.new(room: Room) -> Body {
  beads = List.filled_by(bead_count, i => xy(F64(pair_count / 2 - i) * spacing, -rest_height(i)))
  Body { spine: Spine(room, beads) }
}

pub fn rest_height(bead: Int) -> F64 {
  if bead == 0 { head_height } else { standing_height }
}

pub fn radius_of(bead: Int) -> F64 {
  if bead == 0 { head_radius } else { bead_radius }
}

pub fn Body.bead(self, index: Int) -> Vector { @spine.beads[index] }

pub fn Body.is_on_her_feet(self) -> Bool {
  claim result == not @is_down.has(false)

  @is_down.all(is_down => is_down)
}

pub fn Body.is_thin(self) -> Bool {
  for i in 1..bead_count {
    if (@bead(i - 1) - @bead(i)).length() > thin_link { return true }
  }

  false
}

pub fn Body.push(edit self, bead: Int, change: Vector) {
  @velocities[bead] = limited(@velocities[bead] + change, top_speed)
}

// A pair is down from when it reaches the floor until it has risen clear of it. It has one footfall
// if it has just come down, and otherwise none.
spec fn Body.accounts_for(self, pair: Pair, was_down: [Bool], footfalls: [Step]) -> Bool {
  gap = -@spine.beads[pair + 1].y - standing_height
  was_up = was_down.get(pair) == false
  @is_down[pair] == (gap <= if was_up { 0.0 } else { 12.0 })
    and footfalls.count(step => step.pair == pair) == if was_up and @is_down[pair] { 1 } else { 0 }
}

// Moves on by one tick, and returns the footfalls in it.
pub fn Body.tick(edit self, room: Room, stance: Stance) -> List<Step> {
  claim identical(@spine.room, room)
  claim every pair in 0..pair_count { @accounts_for(pair, old @is_down, result) }

  @turn_if_reversed()
  for i, force in @forces(stance) { @push(i, force * tick_seconds) }
  var proposed = List<Vector>()
  for i in 0..bead_count { proposed.push(@travel(i, room, stance)) }
  @spine = Spine(room, proposed)
  @touch_down(stance)
}

fn Body.turn_if_reversed(edit self) {
  if (@bead(0).x - @bead(pair_count).x) * @facing < -spacing { @facing = -@facing }
}

fn Body.forces(self, stance: Stance) -> List<Vector> {
  var forces = List.filled_by(bead_count, i => @outside_force(i, stance))
  for i in 1..bead_count {
    pull = @link_force(i, stance)
    forces[i] += pull
    forces[i - 1] -= pull
  }

  for i in 2..bead_count - 1 {
    bend = @bend_force(i)
    forces[i - 1] -= bend
    forces[i] += bend * 2.0
    forces[i + 1] -= bend
  }

  forces
}

// The force on a bead from the one in front of it, which is part spring and part muscle.
fn Body.link_force(self, bead: Int, stance: Stance) -> Vector {
  link = @bead(bead - 1) - @bead(bead)
  parting = @velocities[bead - 1] - @velocities[bead]
  at_rest = xy(@facing * spacing, rest_height(bead) - rest_height(bead - 1))
  along = link.normalize_or_zero()
  stretch = link.length() - at_rest.length()

  // Beads that are in the wrong order can pass through each other, so she never stays in a knot.
  stiffness = if stretch > 0.0 { 1300.0 } else if link.x * @facing > 0.0 { 700.0 } else { 0.0 }
  spring = along * (stiffness * stretch + 11.0 * parting.dot(along))

  // Plasticine soaks up a squeeze, so her recoil doesn't carry her tail through her head.
  is_crumpling = link.x * @facing < spacing and parting.x * @facing < 0.0
  cushion = xy(if is_crumpling { 45.0 * parting.x } else { 0.0 }, 0.0)

  (pose, muscle) = @posture(bead, stance, at_rest)
  spring + cushion + (link - pose) * muscle + parting * min(1.0 + muscle * 0.07, 25.0)
}

// How she tries to hold the link in front of a bead, and how hard. After a whip she dives with her
// tail high, and each pair is let down by the one in front, which makes a roll.
fn Body.posture(self, bead: Int, stance: Stance, at_rest: Vector) -> (Vector, F64) {
  is_braced = bead == 1 or (@is_down[bead - 1] and @is_down[bead - 2])
  if is_braced { return (at_rest, max(stance.straighten, 240.0)) }
  is_diving = stance == :whipped and not @is_down[bead - 2]
  if is_diving { (xy(0.6 * @facing, 0.8) * spacing, 400.0) } else { (at_rest, stance.straighten) }
}

// The force that smooths out a kink at this bead.
fn Body.bend_force(self, bead: Int) -> Vector {
  bend = @bead(bead - 1) + @bead(bead + 1) - @bead(bead) * 2.0
  bending = @velocities[bead - 1] + @velocities[bead + 1] - @velocities[bead] * 2.0
  bend * 160.0 + bending * 3.0
}

// The force on a bead from gravity, the air and its own legs.
fn Body.outside_force(self, bead: Int, stance: Stance) -> Vector {
  velocity = @velocities[bead]
  crouch = @bead(bead).y + standing_height

  // When she's lifted like a ballerina, the hand takes all of her weight.
  var force = if stance == :planking { velocity * -2.0 } else { xy(0.0, gravity) - velocity * 0.25 }

  if bead > 0 and crouch > 0.0 {
    force -= xy(velocity.x * stance.friction, crouch * stance.legs + velocity.y * 30.0)
  } else if stance.is_falling() and @is_down.has(true) {
    // Once one pair is down she teeters on it, which spreads a landing out enough to be heard.
    force.y -= max(velocity.y - 260.0, 0.0) * 45.0
  }

  force
}

// Returns where a bead goes next. It bounces off the curtains, and splats on the floor.
fn Body.travel(edit self, bead: Int, room: Room, stance: Stance) -> Vector {
  radius = radius_of(bead)
  free = @bead(bead) + @velocities[bead] * tick_seconds
  side = room.half_width - radius
  next = xy(free.x.clamp(-side, side), free.y.clamp(radius - room.height, -0.8 * radius))
  edit velocity = @velocities[bead]
  if (free.x - next.x) * velocity.x > 0.0 {
    velocity.x *= if stance.is_falling() { -0.8 } else { 0.0 }
  }

  if (free.y - next.y) * velocity.y > 0.0 { velocity.y = 0.0 }
  next
}

fn Body.touch_down(edit self, stance: Stance) -> List<Step> {
  claim identical(@spine, old @spine)
  claim every pair in 0..pair_count { @accounts_for(pair, old @is_down, result) }

  var footfalls = List<Step>()
  for pair in 0..pair_count {
    invariant every done in 0..pair { @accounts_for(done, old @is_down, footfalls) }
    invariant every rest in pair..pair_count { @is_down[rest] == old @is_down[rest] }
    invariant every step in footfalls { step.pair < pair }

    gap = -@bead(pair + 1).y - standing_height
    if gap > clearance { @is_down[pair] = false }
    if gap > 0.0 or @is_down[pair] { continue }
    @is_down[pair] = true
    force = (20.0 + @velocities[pair + 1].length() / 13.0).to_int_clamped(20, 100)
    footfalls.push(Step { pair, force })
    if stance == :flailing { @skim(pair + 1) }
  }

  footfalls
}

// A pair that lands at a run skips like a stone. One that drops straight down stays down.
fn Body.skim(edit self, bead: Int) {
  edit velocity = @velocities[bead]
  if velocity.x.abs() > 380.0 {
    velocity = xy(velocity.x * 0.7, -min(velocity.x.abs(), 650.0))
  }
}
