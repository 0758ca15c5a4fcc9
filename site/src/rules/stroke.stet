// The path of a hand over the last moments. A whip is cracked up and down again, so where the hand
// lets go doesn't show that it was one.
import ./geometry { Vector }
import ./rhythm { tick_ms }

// A pointer is read in whole pixels and once a frame, so each limit gives it a little slack.
const slack = 2.0
const slack_ms = 20

const lowest_rise = 180.0 - slack
const rise_ticks = (300 + slack_ms) / tick_ms
const release_ticks = (400 + slack_ms) / tick_ms

pub type Stroke {
  place: Vector,
  // Where it was at each of the last `rise_ticks`.
  trail: List<Vector>,
  // The top of the latest quick rise, and for how much longer that counts.
  top: Vector,
  ticks_left: Size = 0,
}

pub fn Stroke.new(place: Vector) -> Stroke { Stroke { place, trail: [place], top: place } }

// Whether it has risen quickly, and reached its top only a moment ago.
pub fn Stroke.is_crack(self) -> Bool { @ticks_left > 0 }

pub fn Stroke.move_to(edit self, place: Vector) {
  // No move undoes a crack, however far down it goes.
  claim if (old self).is_crack() { @is_crack() }

  is_quick_rise = place.y < @place.y and @trail.any(start => is_steep_rise(place - start))
  is_still_rising = @is_crack() and place.y < @top.y
  if is_quick_rise or is_still_rising {
    @top = place
    @ticks_left = release_ticks
  }

  @place = place
}

pub fn Stroke.tick(edit self) {
  if @trail.size == rise_ticks { _ = @trail.remove(0) }
  @trail.push(@place)
  if @is_crack() { @ticks_left -= 1 }
}

// It has to be within 45 degrees of straight up.
fn is_steep_rise(move: Vector) -> Bool { -move.y >= max(lowest_rise, move.x.abs() - slack) }
