// A stagehand's glove, which throws her for anyone who presses a button. It has only the powers
// that a pointer has, so it also shows how each throw is done.
import ./geometry { Vector, ramp, xy }
import ./grip { Bead }
import ./rhythm { pair_count, tick_seconds }
import ./world { Cue, World }

// The glove takes this long to arrive.
const approach = 0.4

// The glove's pull takes `pull_seconds`, and it lets go after `seconds`. A twang is too quick for
// her to trot after.
pub table Trick | label: Str      | bead: Bead | pull_seconds: F64 | seconds: F64 {
  drop          | "Drop her flat" | 5          | 0.75              | 1.7
  whip          | "Whip her tail" | pair_count | 0.75              | 0.55
  twang         | "Twang her"     | pair_count | 0.3               | 1.0
}

pub type Stunt { trick: Trick, bead: Bead, seconds: F64, start: Vector? }

pub fn Stunt.new(trick: Trick, world: World) -> Stunt {
  // A twang takes whichever end has more room to be pulled into.
  by_the_head = trick == :twang and world.body.bead(5).x * world.body.facing < -20.0
  Stunt { trick, bead: if by_the_head { 0 } else { trick.bead }, seconds: -approach, start: none }
}

pub fn Stunt.is_over(self) -> Bool { @seconds >= @trick.seconds }

pub fn Stunt.tick(edit self, edit world: World) -> List<Cue> {
  @seconds += tick_seconds
  if @seconds < 0.0 { return [] }
  if @start is none {
    @seconds = 0.0
    if not @can_grab(world) { return [] }
    @start = world.body.bead(@bead)
    world.grab(:bead(@bead), world.body.bead(@bead))
  }

  world.move_hand(@glove(world))
  if @is_over() { world.release() } else { [] }
}

// A whip or a twang pulls against her shoes, so the glove follows her until they're on the floor.
fn Stunt.can_grab(self, world: World) -> Bool {
  @trick == :drop or (world.show.act != :tumbling and world.body.is_on_her_feet())
}

pub fn Stunt.glove(self, world: World) -> Vector {
  start = @start
    else return world.body.bead(@bead) - xy(0.0, world.room.height * ramp(@seconds, 0.0, -approach))

  start.mix(@goal(start, world), ramp(@seconds, 0.0, @trick.pull_seconds))
}

fn Stunt.goal(self, start: Vector, world: World) -> Vector {
  outward = world.body.facing * (if @bead == 0 { 1.0 } else { -1.0 })
  match @trick {
    :drop => xy(start.x * 0.3, -430.0)
    :whip => xy(start.x, -290.0)
    :twang => {
      // On a narrow stage, what can't be pulled sideways is pulled upward.
      sideways = min(world.room.half_width - start.x * outward, 460.0)
      xy(start.x + outward * sideways, -110.0 - 0.7 * (460.0 - sideways))
    }
  }
}
