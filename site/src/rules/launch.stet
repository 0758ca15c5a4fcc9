// How a throw sends her flying. What counts as one is in throw.stet.
import ./body { Body, Stance, gravity, spacing }
import ./geometry { xy }
import ./grip { Grip }
import ./rhythm { pair_count }
import ./spine { bead_count }
import ./throw { Throw }

// A cracked whip tosses every bead at least this high, which gives her time to turn head first.
const crack_height = 450.0

// Gives her the speed of this throw, and returns how she carries herself as she falls.
pub fn launch(edit body: Body, grip: Grip, throw: Throw) -> Stance {
  claim if throw.is_crack { result == :whipped }

  is_whip = throw.is_crack or is_tail_raised(body, grip)
  across: F64? = match throw.pull {
    :fling => body.velocities[grip.part.index()].x * 0.6
    :twang => -grip.draw(body).x * 4.0
    :slack => none
  }

  if across is some(speed) { fire(edit body, grip, speed, is_whip) }
  if throw.is_crack { toss(edit body) }
  if is_whip { :whipped } else { :flailing }
}

// Whether the hand has her tail, and has pulled it well upward.
fn is_tail_raised(body: Body, grip: Grip) -> Bool {
  pull = grip.displacement(body)
  grip.is_by_the_tail() and -pull.y > (0.6 * pull.x.abs()).clamp(spacing, 300.0)
}

// Sends her across the stage at this speed, and upward to match.
fn fire(edit body: Body, grip: Grip, across: F64, is_whip: Bool) {
  (held, lift) = (grip.part.index(), -grip.draw(body).y)
  for i in 0..bead_count {
    // The part that was lifted flies highest. But a whip takes all of her up, or her front would
    // land long before the rest of the roll.
    nearness = if is_whip { 1.0 } else { 1.0 - F64((i - held).abs()) / F64(pair_count) }
    upward = min(400.0 + across.abs() * 0.4, 1000.0) + min(lift * 2.6, 800.0) * nearness
    body.push(i, xy(across, -upward))
  }
}

// Speeds up each bead that would fall short, even one that's on its way down. They all have to
// reach the highest of them, or they'd haul it down in a heap.
fn toss(edit body: Body) {
  var height = crack_height
  for bead in body.spine.beads { height = max(height, -bead.y) }
  for i in 0..bead_count {
    climb = height + body.bead(i).y
    shortfall = (2.0 * gravity * climb).sqrt() + body.velocities[i].y
    if shortfall > 0.0 { body.push(i, xy(0.0, -shortfall)) }
  }
}
