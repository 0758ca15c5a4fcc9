// Where her beads of plasticine are. The physics can only propose places for them, and whatever it
// proposes, a Spine is in one piece and on the stage.
import ./geometry { Vector, xy }
import ./rhythm { pair_count }

// Bead 0 is her head, and bead n + 1 wears pair n.
pub const bead_count = pair_count + 1
pub const longest_link = 190.0

// The space between the curtains, from the floor up.
pub data Room { half_width: F64, height: F64 }
  where 340.0 <= half_width <= 1000.0 and 500.0 <= height <= 1400.0

pub fn Room.holds(self, point: Vector) -> Bool {
  -@half_width <= point.x <= @half_width and -@height <= point.y <= 0.0
}

spec fn are_joined(a: Vector, b: Vector) -> Bool {
  a.x - 190.0 <= b.x <= a.x + 190.0 and a.y - 190.0 <= b.y <= a.y + 190.0
}

pub type Spine { pub readonly room: Room, pub readonly beads: List<Vector> }
  claim @beads.size == 11
  claim every bead in @beads { @room.holds(bead) }
  claim every i in 1..@beads.size { are_joined(@beads[i - 1], @beads[i]) }

// Moves each bead just as far as the rules need. That works even for an infinity or a NaN.
pub fn Spine.new(room: Room, proposed: [Vector]) -> Spine {
  require proposed.size == bead_count
  spec is_sound = (every bead in proposed { room.holds(bead) })
    and (every i in 1..proposed.size { are_joined(proposed[i - 1], proposed[i]) })
  claim if is_sound { identical(result.beads[..], proposed) }
  claim identical(result.room, room)

  var beads = List<Vector>()
  for at, point in proposed {
    invariant if is_sound { identical(beads[..], proposed[..at]) }

    joined = if beads.last() is some(neighbor) { within_reach(point, neighbor) } else { point }
    beads.push(room.nearest(joined))
  }

  Spine { room, beads }
}

pub fn Room.nearest(self, point: Vector) -> Vector {
  xy(between(point.x, -@half_width, @half_width), between(point.y, -@height, 0.0))
}

fn within_reach(point: Vector, neighbor: Vector) -> Vector {
  xy(
    between(point.x, neighbor.x - longest_link, neighbor.x + longest_link),
    between(point.y, neighbor.y - longest_link, neighbor.y + longest_link),
  )
}

// Unlike `clamp`, this doesn't let a NaN through.
fn between(value: F64, low: F64, high: F64) -> F64 {
  if value > high { high } else if value >= low { value } else { low }
}
