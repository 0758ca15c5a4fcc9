// The page's state: the world, the clock that drives it, and whose hand is on her.
import ./memory
import ./rules/camera { Camera }
import ./rules/figure { Target, target_at }
import ./rules/geometry { Vector, xy }
import ./rules/grip { Part }
import ./rules/props { Prop }
import ./rules/rhythm { tick_ms }
import ./rules/stunt { Stunt, Trick }
import ./rules/timing { Frame, longest_frame }
import ./rules/world { World }
import ./sound

// A press this many pixels away from her, or from a prop, still gets hold of it.
const slack_pixels = 20.0

// An arrow key moves a prop by this many units.
const nudge_length = 25

const first_camera = Camera { width: 1280.0, height: 660.0 }

pub var world = World(first_camera.room(), memory.recall(), memory.recall_props())
var camera = first_camera
var unspent_ms = 0.0

// The id of the pointer that's holding her.
var holder: Int? = none

// A pointer that's dragging a prop, and how far that prop's middle is to the right of it.
data Drag { pointer_id: Int, prop: Prop, offset: F64 }

var drags: List<Drag> = []
pub var pointer: Vector? = none
pub var stunt: Stunt? = none

pub live is_held = @holder is not none
pub live is_dragging = not @drags.is_empty()
pub live within_reach = if @pointer is some(pointer) { target_of(pointer) } else { none }

pub fn look_through(camera: Camera) {
  @camera = camera
  @world.room = camera.room()
}

// Makes a change that may touch her routine. It builds on the one that was last kept, by whichever
// page, and is kept at once.
fn revise(change: fn()) {
  catch_up()
  change()
  memory.keep(@world.show.routine)
}

fn catch_up() {
  if memory.news() is some(routine) { @world.adopt(routine) }
}

// A hidden tab has no frames in which to catch up.
live _other_pages = memory.watch(on.news: catch_up())

pub fn advance(elapsed_ms: F64) {
  @unspent_ms += elapsed_ms.clamp(0.0, F64(longest_frame))
  ticks = (@unspent_ms / F64(tick_ms)).floor().to_int_clamped(0, longest_frame / tick_ms)
  @unspent_ms -= F64(ticks * tick_ms)
  revise(() => {
    sound.begin_frame(Frame {
      start: @world.now,
      ticks,
      is_mid_rhythm: @world.show.is_mid_rhythm(),
    })

    for _ in 0..ticks { tick() }
  })
}

fn tick() {
  var cues = if edit @stunt is some(stunt) { stunt.tick(edit @world) } else { [] }
  if @stunt?.is_over() == true { @stunt = none }
  cues.append(@world.tick())
  sound.play(cues, @world.now)
}

pub fn call_stagehand(trick: Trick) {
  sound.wake()
  if not @is_held and @stunt is none { @stunt = Stunt(trick, @world) }
}

// The next card slides under the finger, so for a second nothing more is forgotten.
pub action forget(lesson_id: Int) {
  skip if running

  revise(() => @world.forget(lesson_id))
  await sleep(1s)
}

// Another page may have just done what this press asks for, and toggling would then undo it.
pub fn toggle_star(lesson_id: Int) {
  had_star = @world.show.routine.has_star(lesson_id)
  revise(() => if @world.show.routine.has_star(lesson_id) == had_star {
    @world.toggle_star(lesson_id)
  })
}

pub fn toggle_prop(prop: Prop) {
  @world.toggle_prop(prop)
  memory.keep_props(@world.arrangement)
}

fn move_prop(prop: Prop, goal: Int) {
  before = copy @world.arrangement
  @world.move_prop(prop, goal)
  if @world.arrangement != before { memory.keep_props(@world.arrangement) }
}

// `direction` is -1 for left, and 1 for right.
pub fn nudge(prop: Prop, direction: Int) {
  place = @world.props().place(prop) else return
  move_prop(prop, place + direction * nudge_length)
}

fn target_of(point: Vector) -> Target? { target_at(@world, point, slack_pixels / @camera.zoom()) }

pub fn press(event: PointerEvent) {
  if event.button != 0 { return }
  point = @camera.to_stage(event.x, event.y)
  target = target_of(point) else return
  match target {
    :her(part) => if not @is_held { grab(event, part, point) }
    :prop(prop) => start_drag(event.id, prop, point)
  }
}

fn pixel_of(event: PointerEvent) -> Vector { xy(event.client_x, event.client_y) }

fn grab(event: PointerEvent, part: Part, point: Vector) {
  @holder = event.id
  @stunt = none
  revise(() => {
    cues = @world.grab(part, point, pixel_of(event))
    sound.play_now(cues)
  })
}

// The glove carries on, so that a prop can be moved to where she'll land.
fn start_drag(pointer_id: Int, prop: Prop, point: Vector) {
  place = @world.props().place(prop) else return
  if @drags.any(drag => drag.prop == prop) { return }
  @drags.push(Drag { pointer_id, prop, offset: F64(place) - point.x })
}

pub fn move(event: PointerEvent) {
  point = @camera.to_stage(event.x, event.y)
  @pointer = point
  if @holder == event.id { @world.move_hand(point, pixel_of(event)) }
  if @drags.first_where(drag => drag.pointer_id == event.id) is some(drag) {
    move_prop(drag.prop, (point.x + drag.offset).round().to_int_clamped())
  }
}

pub fn lift(event: PointerEvent) {
  if @holder == event.id { let_go() }
  @drags.retain(drag => drag.pointer_id != event.id)
}

fn let_go() {
  @holder = none
  cues = @world.release()
  sound.play_now(cues)
}

// She may be dancing before anything is pressed, and some browsers allow sound even so.
task ask_for_sound {
  if not @world.show.routine.lessons.is_empty() { sound.wake() }
}

// A button that's released in another window may never be reported.
task let_go_on_leaving {
  loop {
    await Window.wait_for(["blur"])
    if @is_held { let_go() }
    @drags.clear()
  }
}
