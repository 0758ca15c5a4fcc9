// The page's state: the world, the clock that drives it, and whose hand is on her.
import ./memory
import ./rules/camera { Camera }
import ./rules/figure { Figure }
import ./rules/geometry { Vector }
import ./rules/grip { Part }
import ./rules/props { Prop }
import ./rules/rhythm { tick_ms }
import ./rules/stunt { Stunt, Trick }
import ./rules/timing { Frame, longest_frame }
import ./rules/world { World }
import ./sound

// A press this many pixels away from her still gets hold of her.
const slack_pixels = 20.0

const first_camera = Camera { width: 1280.0, height: 660.0 }

var opening_routine = memory.recall()
pub var world = World(first_camera.room(), @opening_routine)
var camera = first_camera
var unspent_ms = 0.0

// The id of the pointer that's holding her.
var holder: Int? = none
pub var pointer: Vector? = none
pub var stunt: Stunt? = none

pub live is_held = @holder is not none
pub live is_within_reach = @pointer is some(pointer) and part_at(pointer) is not none

pub fn look_through(camera: Camera) {
  @camera = camera
  @world.room = camera.room()
}

pub fn advance(elapsed_ms: F64) {
  @unspent_ms += elapsed_ms.clamp(0.0, F64(longest_frame))
  ticks = (@unspent_ms / F64(tick_ms)).floor().to_int_clamped(0, longest_frame / tick_ms)
  @unspent_ms -= F64(ticks * tick_ms)
  sound.begin_frame(Frame { start: @world.now, ticks, is_mid_rhythm: @world.show.is_mid_rhythm() })
  for _ in 0..ticks { tick() }
}

fn tick() {
  var cues = if edit @stunt is some(stunt) { stunt.tick(edit @world) } else { [] }
  if @stunt?.is_over() == true { @stunt = none }
  cues.append(@world.tick())
  sound.play(cues, @world.now)
}

pub fn call_stagehand(trick: Trick) {
  sound.wake()
  if not @is_held and @stunt is none { @stunt = Stunt(trick, @world) }
}

pub fn forget(lesson_id: Int) { @world.forget(lesson_id) }

pub fn toggle(prop: Prop) { @world.toggle(prop) }

fn part_at(point: Vector) -> Part? { Figure(@world).part_at(point, slack_pixels / @camera.zoom()) }

pub fn press(event: PointerEvent) {
  if @is_held or event.button != 0 { return }
  point = @camera.to_stage(event.x, event.y)
  part = part_at(point) else return
  @holder = event.id
  @stunt = none
  cues = @world.grab(part, point)
  sound.play_now(cues)
}

pub fn move(event: PointerEvent) {
  point = @camera.to_stage(event.x, event.y)
  @pointer = point
  if @holder == event.id { @world.move_hand(point) }
}

pub fn lift(event: PointerEvent) {
  if @holder == event.id { let_go() }
}

fn let_go() {
  @holder = none
  cues = @world.release()
  sound.play_now(cues)
}

// Only a change is kept, so a tab that just opens or dances can't undo what another has learned.
task keep_her_routine {
  run while @world.show.routine != @opening_routine
  restart on @world.show.routine

  memory.keep(@world.show.routine)
}

// She may be dancing before anything is pressed, and some browsers allow sound even so.
task ask_for_sound {
  if not @opening_routine.lessons.is_empty() { sound.wake() }
}

// A button that's released in another window may never be reported.
task let_go_on_leaving {
  loop {
    await Window.wait_for(["blur"])
    if @is_held { let_go() }
  }
}
