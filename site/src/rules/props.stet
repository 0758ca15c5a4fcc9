// Where the drum and the stairs are. Their places are in whole units, so that two props that touch
// can't overlap by a rounding error.
import json { Json }
import ./geometry { Vector }
import ./rhythm { Surface }
import ./spine { Room }

pub const drum_height = 50.0
pub const tread_width = 60.0
pub const tread_heights = [30.0, 60.0, 90.0, 60.0, 30.0]

// They're seen from a little above, so each shows this much in front of the line that she's on.
pub const half_depth = 18.0

pub table Prop | label: Str | half_width: Int {
  drum         | "Drum"     | 100
  stairs       | "Stairs"   | 150
}

// Their middles are this far apart when they touch.
const touching = Prop.drum.half_width + Prop.stairs.half_width

pub fn Prop.other(self) -> Prop {
  if self == :drum { :stairs } else { :drum }
}

// The middle of each prop that's out.
pub type Props { pub readonly drum: Int? = none, pub readonly stairs: Int? = none }
  // They're on the widest stage that there is, and don't overlap.
  claim if @drum is some(drum) { -900 <= drum <= 900 }
  claim if @stairs is some(stairs) { -850 <= stairs <= 850 }
  claim if @drum is some(drum) and @stairs is some(stairs) { (drum - stairs).abs() >= 250 }

pub Props is Json

pub proof fn reads_back(props: Props) { claim json.try_decode<Props>(json.encode(props)) == props }

pub fn Props.new() -> Props { Props {} }

pub fn Props.place(self, prop: Prop) -> Int? {
  if prop == :drum { @drum } else { @stairs }
}

pub fn Props.has(self, prop: Prop) -> Bool { @place(prop) is not none }

// From center stage to a curtain, in whole units.
fn edge_of(room: Room) -> Int {
  claim 340 <= result <= 1000
  claim F64(result) <= room.half_width
  claim room.half_width < F64(result) + 1.0

  room.half_width.floor().to_int_clamped(340, 1000)
}

pub spec fn Props.are_within(self, room: Room) -> Bool {
  (if @drum is some(drum) { drum.abs() + 100 <= edge_of(room) })
    and (if @stairs is some(stairs) { stairs.abs() + 150 <= edge_of(room) })
}

pub spec fn Props.has_the_same_out(self, other: Props) -> Bool {
  every prop: Prop { @has(prop) == other.has(prop) }
}

// Where they are on this stage, whose curtains may have pushed them in.
pub fn Props.fitted(self, room: Room) -> Props {
  claim result.are_within(room) and result.has_the_same_out(self)
  claim if @are_within(room) { result == self }

  var props = self
  if props.drum is some(drum) { props = props.moved(:drum, drum, room) }
  if props.stairs is some(stairs) { props = props.moved(:stairs, stairs, room) }
  props
}

// Slides a prop as near to `goal` as it can go. It pushes the other along, as far as the curtain.
pub fn Props.moved(self, prop: Prop, goal: Int, room: Room) -> Props {
  claim result.has_the_same_out(self)
  claim if @are_within(room) { result.are_within(room) }

  // It stops short only if it's at a curtain, or has pushed the other to one.
  claim if @are_within(room) and result.place(prop) is some(place) and place != goal {
    place.abs() + prop.half_width == edge_of(room)
      or (result.place(prop.other()) is some(other)
        and (other - place).abs() == 250
        and other.abs() + prop.other().half_width >= edge_of(room))
  }

  // Neither passes through the other, and the other moves only if it's touched.
  claim if (@drum, @stairs, result.drum, result.stairs) is (some(a), some(b), some(c), some(d)) {
    (a < b) == (c < d)
      and (result.place(prop.other()) == @place(prop.other()) or (c - d).abs() == 250)
  }

  start = @place(prop) else return self
  limit = edge_of(room) - prop.half_width
  other = @place(prop.other()) else return arranged(prop, goal.clamp(-limit, limit), none)
  other_width = 2 * prop.other().half_width
  if start < other {
    place = goal.clamp(-limit, limit - other_width)
    arranged(prop, place, max(other, place + touching))
  } else {
    place = goal.clamp(other_width - limit, limit)
    arranged(prop, place, min(other, place - touching))
  }
}

// Puts a prop away, or brings it out at center stage. If the other is in its way, each gives half.
pub fn Props.toggled(self, prop: Prop) -> Props {
  claim result.has(prop) != @has(prop) and result.has(prop.other()) == @has(prop.other())
  spec is_in_the_way = not @has(prop) and @place(prop.other()) is some(-249..=249)
  claim if not is_in_the_way { result.place(prop.other()) == @place(prop.other()) }
  claim if result.place(prop) is some(place) {
    place.abs() <= if is_in_the_way { 125 } else { 0 }
  }

  if @has(prop) { return arranged(prop, none, @place(prop.other())) }
  other = @place(prop.other()) else return arranged(prop, 0, none)
  if other.abs() >= touching { return arranged(prop, 0, other) }
  side = if other > 0 or (other == 0 and prop == :drum) { -1 } else { 1 }
  place = side * (touching - other.abs()) / 2
  arranged(prop, place, place - side * touching)
}

fn arranged(prop: Prop, place: Int?, other: Int?) -> Props {
  proved require if place is some(x) { x.abs() + prop.half_width <= 1000 }
  proved require if other is some(x) { x.abs() + prop.other().half_width <= 1000 }
  proved require if place is some(a) and other is some(b) { (a - b).abs() >= touching }

  if prop == :drum {
    Props { drum: place, stairs: other }
  } else {
    Props { drum: other, stairs: place }
  }
}

// The top of whatever is at some place along the stage.
pub data Ground { surface: Surface, height: F64 } where 0.0 <= height <= 90.0

pub const bare_floor = Ground { surface: :floor, height: 0.0 }

// A prop has its left edge but not its right, so there's no crack between two that touch.
pub fn Props.ground_at(self, x: F64) -> Ground {
  spec is_over_drum = @drum is some(middle) and F64(middle - 100) <= x < F64(middle + 100)
  spec is_over_stairs = @stairs is some(middle) and F64(middle - 150) <= x < F64(middle + 150)
  claim (result.surface == :drum) == is_over_drum
  claim (result.surface == :stairs) == is_over_stairs

  if @depth_into(:drum, x) is not none { return Ground { surface: :drum, height: drum_height } }
  depth = @depth_into(:stairs, x) else return bare_floor
  Ground { surface: :stairs, height: tread_heights[(depth / tread_width).to_int_clamped(0, 4)] }
}

// How far a place is from a prop's left edge, if it's over that prop.
fn Props.depth_into(self, prop: Prop, x: F64) -> F64? {
  middle = try @place(prop)
  (left, right) = (F64(middle - prop.half_width), F64(middle + prop.half_width))
  if left <= x < right { x - left } else { none }
}

// The prop that's drawn at a point, or within `slack` of it.
pub fn Props.prop_at(self, point: Vector, slack: F64) -> Prop? {
  if point.y > half_depth + slack { return none }
  for x in [point.x, point.x - slack, point.x + slack] {
    ground = @ground_at(x)
    if ground.surface != :floor and -point.y <= ground.height + half_depth + slack {
      return if ground.surface == :drum { Prop.drum } else { Prop.stairs }
    }
  }

  none
}
