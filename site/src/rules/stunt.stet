// A stagehand's glove, which handles her for anyone who presses a button. It has only the powers
// that a pointer has, so it also shows how each throw is done.
import ./figure { Figure }
import ./geometry { Vector, ramp, xy }
import ./grip { Part }
import ./rhythm { pair_count, tick_seconds }
import ./world { Cue, World }

// The glove takes this long to arrive.
const approach = 0.4

// The glove's pull takes `pull_seconds`, and it lets go after `seconds`. A twang is too quick for
// her to trot after.
pub table Trick | label: Str           | part: Part        | pull_seconds: F64 | seconds: F64 {
  drop          | "Drop her flat"      | :bead(5)          | 0.75              | 1.7
  whip          | "Whip her tail"      | :bead(pair_count) | 0.75              | 0.55
  twang         | "Twang her"          | :bead(pair_count) | 0.3               | 1.0
  tug           | "Tug her along"      | :bead(5)          | 0.75              | 1.3
  pinch         | "Catch the red shoe" | :red_shoe         | 0.75              | 2.5
}

pub fn Trick.is_throw(self) -> Bool { self is :drop | :whip | :twang }

pub type Stunt { trick: Trick, part: Part, seconds: F64, start: Vector? }

pub fn Stunt.new(trick: Trick, world: World) -> Stunt {
  // A twang takes whichever end has more room to be pulled into.
  by_the_head = trick == :twang and world.body.bead(5).x * world.body.facing < -20.0
  part: Part = if by_the_head { :bead(0) } else { trick.part }
  Stunt { trick, part, seconds: -approach, start: none }
}

pub fn Stunt.is_over(self) -> Bool { @seconds >= @trick.seconds }

pub fn Stunt.tick(edit self, edit world: World) -> List<Cue> {
  @seconds += tick_seconds
  if @seconds < 0.0 { return [] }
  if @start is none {
    @seconds = 0.0
    if not @can_grab(world) { return [] }
    start = @target(world)
    @start = start
    return world.grab(@part, start)
  }

  world.move_hand(@glove(world))
  if @is_over() { world.release() } else { [] }
}

fn Stunt.target(self, world: World) -> Vector {
  if @part is :bead(index) { world.body.bead(index) } else { Figure(world).red_shoe() }
}

// Only a drop works in the air. For the rest, the glove follows her until she's on her feet.
fn Stunt.can_grab(self, world: World) -> Bool {
  @trick == :drop or (world.show.act != :tumbling and world.body.is_on_her_feet())
}

pub fn Stunt.glove(self, world: World) -> Vector {
  start =
    @start else return @target(world) - xy(0.0, world.room.height * ramp(@seconds, 0.0, -approach))

  start.mix(@goal(start, world), ramp(@seconds, 0.0, @trick.pull_seconds))
}

fn Stunt.goal(self, start: Vector, world: World) -> Vector {
  outward = world.body.facing * (if @part == :bead(0) { 1.0 } else { -1.0 })

  // She may be standing on a prop.
  level = world.grip?.level else 0.0
  match @trick {
    :drop => xy(start.x * 0.3, -430.0)
    :whip => xy(start.x, -290.0 - level)
    :twang => {
      // On a narrow stage, what can't be pulled sideways is pulled upward.
      sideways = min(world.room.half_width - start.x * outward, 460.0)
      xy(start.x + outward * sideways, -110.0 - level - 0.7 * (460.0 - sideways))
    }
    :tug => start + xy(if start.x > 40.0 { -80.0 } else { 80.0 }, 0.0)
    :pinch => xy(start.x, -20.0 - level)
  }
}
