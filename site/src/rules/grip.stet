// A hand that has hold of her. Her shoes stick to the floor or a prop, so pulling stretches her
// until they peel off, a pair at a time. Whether letting go is a throw is decided in throw.stet.
import ./body { Body, Footing, Stance, radius_of, rest_height, spacing, standing_height }
import ./geometry { Vector, limited, mix, ramp, xy }
import ./red_shoe { red_pair }
import ./rhythm { pair_count, tick_seconds }
import ./spine { Room, bead_count }
import ./stroke { Stroke }

const red_leg_length = 105.0
const trotting_speed = 260.0
const longest_tow = 170.0

pub type Bead = Int where 0 <= it < bead_count
pub type Part = bead(Bead) | red_shoe

pub fn Part.index(self) -> Int {
  if self is :bead(index) { index } else { red_pair + 1 }
}

pub type Grip {
  pub readonly part: Part,
  pub readonly hand: Vector,
  // From the hand to the middle of the bead.
  offset: Vector,
  // Where the bead would go back to, if she were let down gently.
  home: Vector,
  // How high the ground is under that.
  pub readonly level: F64,
  // That level and the hand, as they were when it took hold.
  first_level: F64,
  first_hand: Vector,
  // Where along the stage each pair is stuck, if it is.
  pub readonly anchors: List<F64?>,
  seconds_aloft: F64 = 0.0,
  // This follows where the hand wants the bead, since the bead itself lags behind.
  stroke: Stroke,
}

pub fn Grip.new(body: Body, part: Part, hand: Vector) -> Grip {
  home = body.bead(part.index())
  level = body.footing_of(part.index()).height
  Grip {
    part,
    hand,
    offset: home - hand,
    home,
    level,
    first_level: level,
    first_hand: hand,
    anchors: footholds(body),
    stroke: Stroke(home),
  }
}

fn footholds(body: Body) -> List<F64?> {
  List.filled_by(pair_count, pair => if body.is_down[pair] {
    some(body.bead(pair + 1).x)
  } else {
    none
  })
}

pub fn Grip.is_stuck(self) -> Bool { @anchors.any(anchor => anchor is not none) }

// Shoes are drawn where they're stuck, and the red one at the hand that holds it.
pub spec fn Grip.is_within(self, room: Room) -> Bool {
  room.holds(@hand)
    and (every anchor in @anchors {
      if anchor is some(x) { -room.half_width <= x <= room.half_width }
    })
}

pub fn Grip.move_to(edit self, hand: Vector, body: Body, room: Room) {
  @hand = room.nearest(hand)

  // A stroke that goes on above the stage hasn't reached its top yet.
  overshoot = xy(0.0, min(hand.y - @hand.y, 0.0))
  @stroke.move_to(body.bead(@part.index()) + @reach(body) - @assist() + overshoot)
}

fn Grip.is_by_the_waist(self) -> Bool { 4 <= @part.index() <= 7 }

pub fn Grip.is_by_the_tail(self) -> Bool { @part.index() >= pair_count - 1 }

pub fn Grip.has_cracked_her_tail(self) -> Bool { @is_by_the_tail() and @stroke.is_crack() }

// Held by the waist, she goes as flat as a plank. Held by an end, she dangles.
pub fn Grip.stance(self) -> Stance {
  if not @is_stuck() and @is_by_the_waist() { :planking } else { :dangling }
}

// How far the bead has been taken from its home.
pub fn Grip.displacement(self, body: Body) -> Vector { body.bead(@part.index()) - @home }

// How far she has been drawn back, like a catapult.
pub fn Grip.draw(self, body: Body) -> Vector {
  if @is_stuck() { @displacement(body) } else { xy(0.0, 0.0) }
}

// Pulls on her for a tick, and returns the pairs that came unstuck.
pub fn Grip.pull(edit self, edit body: Body, room: Room) -> List<Int> {
  claim @is_within(room)

  // The window may have shrunk since the hand last moved.
  @hand = room.nearest(@hand)
  @stroke.tick()
  if @is_stuck() { @follow_the_ground(body) }
  index = @part.index()
  var reach = @reach(body)
  if @stance() == :planking {
    reach.y = max(reach.y, highest_waist(room) - body.bead(index).y)
  }

  if @part != :red_shoe or reach.length() > 0.0 {
    body.push(index, reach * 45.0 - body.velocities[index])
  }

  if @stance() == :planking { hold_level(edit body, index) }
  if (@hand + @assist()).y < -3.0 * standing_height - @level { @seconds_aloft += tick_seconds }
  var peeled = List<Int>()
  for pair in 0..@anchors.size {
    invariant every done in 0..pair {
      if @anchors[done] is some(x) { -room.half_width <= x <= room.half_width }
    }

    anchor = xy(@anchors[pair] else continue, -standing_height - body.footings[pair + 1].height)
    cling = (anchor - body.bead(pair + 1)) * 2400.0 - body.velocities[pair + 1] * 50.0
    body.push(pair + 1, cling * tick_seconds)
    span = body.bead(index) - xy(anchor.x, -standing_height - @level)
    if not room.holds(anchor) or @peels(pair, span) {
      @anchors[pair] = none
      peeled.push(pair)
    }
  }

  peeled
}

// Her home goes up and down with the ground, so that a climb doesn't count as a pull.
fn Grip.follow_the_ground(edit self, body: Body) {
  level = Footing { ..body.footing_of(@part.index()), height: @level }.next_height()
  @home.y -= level - @level
  @level = level
}

// As much of her climb, up or down, as the hand hasn't followed. So she stays on her feet whether
// it tows her level or traces the props. If she has gone down, she catches up as it lifts her.
fn Grip.assist(self) -> Vector {
  (climb, rise) = (@level - @first_level, @first_hand.y - @hand.y)
  followed = if climb > 0.0 { rise.clamp(0.0, climb) } else { max(min(rise, -rise / 2.0), climb) }
  xy(0.0, followed - climb)
}

// Any higher, and the top of the stage would bend her head down.
fn highest_waist(room: Room) -> F64 {
  radius_of(0) + rest_height(0) - standing_height - room.height
}

fn hold_level(edit body: Body, waist: Int) {
  for i in 0..bead_count {
    sag = body.bead(i).y + rest_height(i) - body.bead(waist).y - rest_height(waist)
    sinking = body.velocities[i].y - body.velocities[waist].y
    body.push(i, xy(0.0, -(sag * 800.0 + sinking * 40.0) * tick_seconds))
  }
}

// From the bead to where the hand wants it. The red shoe's leg has some slack.
fn Grip.reach(self, body: Body) -> Vector {
  to_hand = @hand + @assist() - body.bead(@part.index())
  if @part == :red_shoe { to_hand - limited(to_hand, red_leg_length) } else { to_hand + @offset }
}

// Shoes peel upward more easily than they slide, and give way if she's held up for long.
fn Grip.peels(self, pair: Int, span: Vector) -> Bool {
  at_rest = F64((pair + 1 - @part.index()).abs()) * spacing
  give = mix(2.3, 1.0, ramp(@seconds_aloft, 0.8, 3.5))
  leverage = if @is_by_the_waist() { 3.4 } else { 1.6 }
  xy(span.x, min(span.y, 0.0) * leverage).length() > at_rest * give + 24.0
}

// While she's dancing she follows a gentle tug as far as the curtains, but digs her heels in
// against a yank.
pub fn Grip.trot_along(edit self, body: Body, room: Room) {
  if @draw(body).length() > longest_tow { return }
  stride = (@draw(body).x * 6.0).clamp(-trotting_speed, trotting_speed) * tick_seconds
  leader = if stride * body.facing > 0.0 { 0 } else { pair_count }
  leader_home = @home.x + body.facing * spacing * F64(@part.index() - leader)
  if leader_home * stride.sign() + radius_of(leader) >= room.half_width { return }
  @home.x += stride
  @anchors = @anchors.map(anchor => anchor.map(x => x + stride))
}
