// A hand that has hold of her. Her shoes stick to the clay floor, so pulling stretches her until
// they peel off, a pair at a time.
import ./body { Body, Footing, Stance, gravity, radius_of, rest_height, spacing, standing_height }
import ./geometry { Vector, limited, mix, ramp, xy }
import ./props { Props }
import ./red_shoe { red_pair }
import ./rhythm { pair_count, tick_seconds }
import ./spine { Room, bead_count }
import ./stroke { Stroke }

const red_leg_length = 105.0
const trotting_speed = 260.0
const hurtling_speed = 570.0
const longest_tow = 170.0

// Anything less than these is a tug and not a throw, unless she has gone thin.
const shortest_twang = 130.0
const slowest_fling = 1300.0

// A cracked whip tosses every bead at least this high, which gives her time to turn head first.
const crack_height = 450.0

pub type Bead = Int where 0 <= it < bead_count
pub type Part = bead(Bead) | red_shoe

pub fn Part.index(self) -> Int {
  if self is :bead(index) { index } else { red_pair + 1 }
}

pub type Grip {
  pub readonly part: Part,
  pub readonly hand: Vector,
  // From the hand to the middle of the bead.
  offset: Vector,
  // Where the bead would go back to, if she were let down gently.
  home: Vector,
  // How high the ground is under that.
  pub readonly level: F64,
  // That level and the hand, as they were when it took hold.
  first_level: F64,
  first_hand: Vector,
  // Where along the stage each pair is stuck, if it is.
  pub readonly anchors: List<F64?>,
  seconds_aloft: F64 = 0.0,
  // This follows where the hand wants the bead, since the bead itself lags behind.
  stroke: Stroke,
}

pub fn Grip.new(body: Body, part: Part, hand: Vector) -> Grip {
  home = body.bead(part.index())
  level = body.footing_of(part.index()).height
  Grip {
    part,
    hand,
    offset: home - hand,
    home,
    level,
    first_level: level,
    first_hand: hand,
    anchors: footholds(body),
    stroke: Stroke(home),
  }
}

fn footholds(body: Body) -> List<F64?> {
  List.filled_by(pair_count, pair => if body.is_down[pair] {
    some(body.bead(pair + 1).x)
  } else {
    none
  })
}

pub fn Grip.is_stuck(self) -> Bool { @anchors.any(anchor => anchor is not none) }

// Shoes are drawn where they're stuck, and the red one at the hand that holds it.
pub spec fn Grip.is_within(self, room: Room) -> Bool {
  room.holds(@hand)
    and (every anchor in @anchors {
      if anchor is some(x) { -room.half_width <= x <= room.half_width }
    })
}

pub fn Grip.move_to(edit self, hand: Vector, body: Body, room: Room) {
  @hand = room.nearest(hand)

  // A stroke that goes on above the stage hasn't reached its top yet.
  overshoot = xy(0.0, min(hand.y - @hand.y, 0.0))
  @stroke.move_to(body.bead(@part.index()) + @reach(body) - @assist() + overshoot)
}

fn Grip.is_by_the_waist(self) -> Bool { 4 <= @part.index() <= 7 }

fn Grip.is_by_the_tail(self) -> Bool { @part.index() >= pair_count - 1 }

pub fn Grip.has_cracked_her_tail(self) -> Bool { @is_by_the_tail() and @stroke.is_crack() }

// Held by the waist, she goes as flat as a plank. Held by an end, she dangles.
pub fn Grip.stance(self) -> Stance {
  if not @is_stuck() and @is_by_the_waist() { :planking } else { :dangling }
}

// How she'd fall if she were thrown now. It's a whip if her tail has just been cracked, or is
// pulled well upward.
pub fn Grip.fall(self, body: Body) -> Stance {
  pull = body.bead(@part.index()) - @home
  is_upward = -pull.y > (0.6 * pull.x.abs()).clamp(spacing, 300.0)
  if @has_cracked_her_tail() or (@is_by_the_tail() and is_upward) { :whipped } else { :flailing }
}

// How far she has been drawn back, like a catapult.
pub fn Grip.draw(self, body: Body) -> Vector {
  if @is_stuck() { body.bead(@part.index()) - @home } else { xy(0.0, 0.0) }
}

// Pulls on her for a tick, and returns the pairs that came unstuck.
pub fn Grip.pull(edit self, edit body: Body, room: Room) -> List<Int> {
  claim @is_within(room)

  // The window may have shrunk since the hand last moved.
  @hand = room.nearest(@hand)
  @stroke.tick()
  if @is_stuck() { @follow_the_ground(body) }
  index = @part.index()
  var reach = @reach(body)
  if @stance() == :planking {
    reach.y = max(reach.y, highest_waist(room) - body.bead(index).y)
  }

  if @part != :red_shoe or reach.length() > 0.0 {
    body.push(index, reach * 45.0 - body.velocities[index])
  }

  if @stance() == :planking { hold_level(edit body, index) }
  if (@hand + @assist()).y < -3.0 * standing_height - @level { @seconds_aloft += tick_seconds }
  var peeled = List<Int>()
  for pair in 0..@anchors.size {
    invariant every done in 0..pair {
      if @anchors[done] is some(x) { -room.half_width <= x <= room.half_width }
    }

    anchor = xy(@anchors[pair] else continue, -standing_height - body.footings[pair + 1].height)
    cling = (anchor - body.bead(pair + 1)) * 2400.0 - body.velocities[pair + 1] * 50.0
    body.push(pair + 1, cling * tick_seconds)
    span = body.bead(index) - xy(anchor.x, -standing_height - @level)
    if not room.holds(anchor) or @peels(pair, span) {
      @anchors[pair] = none
      peeled.push(pair)
    }
  }

  peeled
}

// Her home goes up and down with the ground, so that a climb doesn't count as a pull.
fn Grip.follow_the_ground(edit self, body: Body) {
  level = Footing { ..body.footing_of(@part.index()), height: @level }.next_height()
  @home.y -= level - @level
  @level = level
}

// As much of her climb, up or down, as the hand hasn't followed. So she stays on her feet whether
// it tows her level or traces the props. If she has gone down, she catches up as it lifts her.
fn Grip.assist(self) -> Vector {
  (climb, rise) = (@level - @first_level, @first_hand.y - @hand.y)
  followed = if climb > 0.0 { rise.clamp(0.0, climb) } else { max(min(rise, -rise / 2.0), climb) }
  xy(0.0, followed - climb)
}

// Any higher, and the top of the stage would bend her head down.
fn highest_waist(room: Room) -> F64 {
  radius_of(0) + rest_height(0) - standing_height - room.height
}

fn hold_level(edit body: Body, waist: Int) {
  for i in 0..bead_count {
    sag = body.bead(i).y + rest_height(i) - body.bead(waist).y - rest_height(waist)
    sinking = body.velocities[i].y - body.velocities[waist].y
    body.push(i, xy(0.0, -(sag * 800.0 + sinking * 40.0) * tick_seconds))
  }
}

// From the bead to where the hand wants it. The red shoe's leg has some slack.
fn Grip.reach(self, body: Body) -> Vector {
  to_hand = @hand + @assist() - body.bead(@part.index())
  if @part == :red_shoe { to_hand - limited(to_hand, red_leg_length) } else { to_hand + @offset }
}

// Shoes peel upward more easily than they slide, and give way if she's held up for long.
fn Grip.peels(self, pair: Int, span: Vector) -> Bool {
  at_rest = F64((pair + 1 - @part.index()).abs()) * spacing
  give = mix(2.3, 1.0, ramp(@seconds_aloft, 0.8, 3.5))
  leverage = if @is_by_the_waist() { 3.4 } else { 1.6 }
  xy(span.x, min(span.y, 0.0) * leverage).length() > at_rest * give + 24.0
}

// While she's dancing she follows a gentle tug as far as the curtains, but digs her heels in
// against a yank.
pub fn Grip.trot_along(edit self, body: Body, room: Room) {
  if @draw(body).length() > longest_tow { return }
  stride = (@draw(body).x * 6.0).clamp(-trotting_speed, trotting_speed) * tick_seconds
  leader = if stride * body.facing > 0.0 { 0 } else { pair_count }
  leader_home = @home.x + body.facing * spacing * F64(@part.index() - leader)
  if leader_home * stride.sign() + radius_of(leader) >= room.half_width { return }
  @home.x += stride
  @anchors = @anchors.map(anchor => anchor.map(x => x + stride))
}

// Lets go of her, and returns whether that was a throw.
pub fn Grip.release(self, edit body: Body, props: Props, is_performing: Bool) -> Bool {
  claim every bead in 1..bead_count {
    if (old body).gap(bead) > shortest_twang { result }
  }

  is_thrown = @let_fly(edit body, props, is_performing)
  if @has_cracked_her_tail() { toss(edit body) }
  is_thrown or @has_cracked_her_tail()
}

// Speeds up each bead that would fall short, even one that's on its way down. They all have to
// reach the highest of them, or they'd haul it down in a heap.
fn toss(edit body: Body) {
  var height = crack_height
  for bead in body.spine.beads { height = max(height, -bead.y) }
  for i in 0..bead_count {
    climb = height + body.bead(i).y
    shortfall = (2.0 * gravity * climb).sqrt() + body.velocities[i].y
    if shortfall > 0.0 { body.push(i, xy(0.0, -shortfall)) }
  }
}

// Throws her as far as her stretch and her speed call for, and returns whether she's in flight. A
// tow can pull her thin too, so while she's performing that isn't enough.
fn Grip.let_fly(self, edit body: Body, props: Props, is_performing: Bool) -> Bool {
  claim if has_far_to_fall(old body) { result }

  if not @is_stuck() and not body.is_on_her_feet() { return true }
  draw = @draw(body)
  fling = body.velocities[@part.index()]
  is_flung = fling.length() >= slowest_fling and draw.length() >= shortest_twang / 2.0
  is_twanged = draw.length() >= shortest_twang or (body.is_thin() and not is_performing)
  if not is_twanged and not is_flung { return is_out_of_control(body, props) }

  // A hand that's still moving fast takes her with it. One that has stopped fires her backward.
  across = if is_flung { fling.x * 0.6 } else { -draw.x * 4.0 }
  is_whip = @fall(body) == :whipped
  for i in 0..bead_count {
    // The part that was lifted flies highest. But a whip takes all of her up, or her front would
    // land long before the rest of the roll.
    nearness = if is_whip { 1.0 } else { 1.0 - F64((i - @part.index()).abs()) / F64(pair_count) }
    upward = min(400.0 + across.abs() * 0.4, 1000.0) + min(-draw.y * 2.6, 800.0) * nearness
    body.push(i, xy(across, -upward))
  }

  true
}

// She may have been caught in the middle of a crash, or snatched at, and let go with hardly a pull.
fn is_out_of_control(body: Body, props: Props) -> Bool {
  if has_far_to_fall(body) or is_taking_off(body, props) { return true }
  airborne = body.is_down.count(is_down => not is_down)
  hurtling = body.velocities.count(velocity => velocity.length() > hurtling_speed)
  max(airborne, hurtling) > pair_count * 2 / 3
}

fn has_far_to_fall(body: Body) -> Bool {
  claim every bead in 1..bead_count {
    if body.gap(bead) > shortest_twang { result }
  }

  for bead in 1..bead_count {
    if body.gap(bead) > shortest_twang { return true }
  }

  false
}

// A few fast beads can carry off the rest, so this tries the next half second on a copy of her.
fn is_taking_off(body: Body, props: Props) -> Bool {
  var understudy = copy body
  for _ in 0..100 {
    _ = understudy.tick(body.spine.room, props, :upright)
    if has_far_to_fall(understudy) { return true }
  }

  false
}
