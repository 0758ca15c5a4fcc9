import ./props { Prop }

const room = Room { half_width: 640.0, height: 600.0 }

// Lets her fall from rest with each bead this much higher than the one in front, and returns the
// tick and the pair of each footfall.
fn fall(slope: F64) -> List<(Int, Int)> {
  across = (spacing * spacing - slope * slope).sqrt()
  beads = List.filled_by(bead_count, i => {
    xy(F64(5 - i) * across, -rest_height(i) - 250.0 + F64(5 - i) * slope)
  })

  var body = Body { spine: Spine(room, beads), is_down: List.filled(pair_count, false) }
  var heard = List<(Int, Int)>()
  for tick in 0..800 {
    for step in body.tick(room, Props(), :flailing) { heard.push((tick, step.pair)) }
  }

  heard
}

test "she stands still in silence" {
  var body = Body(room)
  for _ in 0..1000 { expect body.tick(room, Props(), :upright).is_empty() }
  expect body.bead(5).x.abs() < 1.0 and body.is_on_her_feet()
}

test "a level fall lands every pair at once" {
  heard = fall(0.0)
  expect heard.size == 10
  expect heard[9].0 - heard[0].0 <= 2
}

test "a sloping fall lands a pair at a time, from the lower end" {
  expect fall(30.0).map(tap => tap.1) == [0, 1, 2, 3, 4, 5, 6, 7, 8, 9]
  expect fall(-30.0).map(tap => tap.1) == [9, 8, 7, 6, 5, 4, 3, 2, 1, 0]
}

test "skidding into the side of a prop turns her first pair back, in silence" {
  prop = each(Prop.all)
  props = Props().toggled(prop).moved(prop, 210 + prop.half_width, room)
  var body = Body { ..Body(room), velocities: List.filled(bead_count, xy(360.0, 0.0)) }
  var has_rebounded = false
  for _ in 0..200 {
    expect body.tick(room, props, :flailing).is_empty()
    if body.bead(1).x > 205.0 and body.velocities[1].x < -50.0 { has_rebounded = true }
  }

  expect has_rebounded
}
