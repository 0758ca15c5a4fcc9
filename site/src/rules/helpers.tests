// What the rules' tests share. Times are in ticks.
import random { Rng }
import ./body { rest_height, spacing }
import ./geometry { Vector, xy }
import ./grip { Part }
import ./rhythm { Pair, Rhythm, Step, Surface, Tap }
import ./spine { Room, bead_count }
import ./stunt { Stunt, Trick }
import ./world { World }

pub const wide = Room { half_width: 640.0, height: 580.0 }
pub const widest = Room { half_width: 1000.0, height: 580.0 }
pub const narrow = Room { half_width: 340.0, height: 1400.0 }

// These two are the stages of real windows.
pub const laptop = Room { half_width: 590.0, height: 556.0 }
pub const phone = Room { half_width: 340.0, height: 1000.0 }

pub fn step(pair: Pair) -> Step { Step { pair, force: 80 } }

// The rhythm in which each pair lands at the tick beside it.
pub fn rhythm_of(taps: [(Int, Int)]) -> Rhythm {
  var heard = Rhythm()
  for tick in 0..=(taps.map(tap => tap.0).max() else 0) {
    heard.hear(taps.filter(tap => tap.0 == tick).map(tap => step(tap.1)))
  }

  heard
}

pub fn taps_on(taps: [Tap], surface: Surface) -> List<Tap> {
  taps.filter(tap => tap.step.surface == surface)
}

// The same taps, timed from the first of them.
pub fn from_the_first(taps: [Tap]) -> List<Tap> {
  taps.map(tap => Tap { ..tap, at: tap.at - taps[0].at })
}

pub fn idle(edit world: World, ticks: Int) {
  for _ in 0..ticks { _ = world.tick() }
}

// Returns the taps of the next ticks, by the world's clock.
pub fn listen(edit world: World, is_over: fn(World) -> Bool) -> List<Tap> {
  var taps = List<Tap>()
  while not is_over(world) {
    for cue in world.tick() {
      if cue is :step(step) { taps.push(Tap { at: world.now, step }) }
    }
  }

  taps
}

pub fn next_crash(edit world: World) -> List<Tap> {
  from_the_first(listen(edit world, it => it.show.act != :tumbling))
}

pub fn next_dance(edit world: World) -> List<Tap> {
  from_the_first(listen(edit world, it => it.show.act == :bowing))
}

// Every shoe is down, and her beads are in order, evenly spaced and at their usual height above
// whatever is under them.
pub fn is_standing(world: World) -> Bool {
  body = world.body
  for i in 1..bead_count {
    if not ((body.bead(i - 1).x - body.bead(i).x) * body.facing).is_near(spacing, 8.0) {
      return false
    }

    // A pair that's within a unit of an edge may be on either side of it.
    grounds = [-1.0, 1.0].map(aside => world.props().ground_at(body.bead(i).x + aside))
    if not grounds.any(ground => body.bead(i).y.is_near(-rest_height(i) - ground.height, 8.0)) {
      return false
    }
  }

  body.is_on_her_feet() and body.bead(0).y < body.bead(1).y
}

// A jump takes no time, and a glide is steady. Both go by so much from where the hand is.
pub type Move = jump(Vector) | jump_to(Vector) | glide(Vector, Int) | pause(Int)

// A hand takes hold of a part, makes these moves, and keeps hold.
pub fn drag(edit world: World, part: Part, moves: [Move]) {
  var hand = world.body.bead(part.index())
  _ = world.grab(part, hand)
  for move in moves {
    match move {
      :jump(by) => {
        hand += by
        world.move_hand(hand)
      }
      :jump_to(place) => {
        hand = place
        world.move_hand(hand)
      }
      :glide(by, ticks) => {
        start = hand
        for tick in 1..=ticks {
          hand = start + by * F64(tick) / F64(ticks)
          world.move_hand(hand)
          _ = world.tick()
        }
      }
      :pause(ticks) => idle(edit world, ticks)
    }
  }
}

// Drops her flat from this height, and returns the crash.
pub fn drop_from(edit world: World, height: F64) -> List<Tap> {
  drag(edit world, :bead(5), [:jump(xy(0.0, -height)), :pause(800)])
  _ = world.release()
  next_crash(edit world)
}

// The hand jumps to a place, which may be far off the stage, and stays there for a while.
pub data Yank { x: i8, y: i8, ticks: u8 }
pub data Tussle { part: Part, yanks: List<Yank>, ticks_after: u8 }

// Yanks her about, and lets go.
pub fn manhandle(edit world: World, tussle: Tussle) {
  var moves = List<Move>()
  for yank in tussle.yanks {
    moves.push(:jump_to(xy(F64(yank.x) * 12.0, F64(yank.y) * 12.0 - 300.0)))
    moves.push(:pause(yank.ticks))
  }

  drag(edit world, tussle.part, moves)
  _ = world.release()
}

pub fn random_tussle(edit rng: Rng) -> Tussle {
  bead = rng.below(bead_count + 1)
  yanks = List.filled_by(1 + rng.below(3), _ => {
    Yank { x: i8(rng.below(256) - 128), y: i8(rng.below(160) - 128), ticks: u8(rng.below(120)) }
  })

  part: Part = if bead == bead_count { :red_shoe } else { :bead(bead) }
  Tussle { part, yanks, ticks_after: u8(rng.below(256)) }
}

// Has the glove do a trick, up to when it lets go.
pub fn perform(edit world: World, trick: Trick) {
  var stunt = Stunt(trick, world)
  while not stunt.is_over() {
    _ = stunt.tick(edit world)
    _ = world.tick()
  }
}

// Brings out each prop that has a place, and gives her time to climb onto whatever is under her.
pub fn stage_with(room: Room, drum: Int?, stairs: Int?, ticks_to_climb: Int = 100) -> World {
  var world = World(room)
  if drum is not none { world.toggle_prop(:drum) }

  // Neither passes through the other, so the drum steps aside if the stairs are to be on its left.
  if drum is some(right) and stairs is some(left) and left < right { world.move_prop(:drum, 1) }
  if stairs is not none { world.toggle_prop(:stairs) }
  if drum is some(x) { world.move_prop(:drum, x) }
  if stairs is some(x) { world.move_prop(:stairs, x) }
  idle(edit world, ticks_to_climb)
  world
}

// She has been dropped flat on this stage, and has just begun to dance that.
pub fn dancing(stage: World) -> World {
  var world = copy stage
  _ = drop_from(edit world, 300.0)
  _ = listen(edit world, it => it.show.act == :dancing)
  world
}
