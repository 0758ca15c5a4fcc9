// Everything on the stage: her body, the hand that holds it, the show and the marks that it leaves.
import ./body { Body, Stance }
import ./geometry { Vector, xy }
import ./grip { Grip, Part }
import ./launch { launch }
import ./props { Prop, Props }
import ./red_shoe { RedShoe, has_elbow_room, red_pair }
import ./rhythm { Step, Tap, pair_count, tick_ms, tick_seconds }
import ./routine { Routine }
import ./show { Show }
import ./spine { Room }
import ./throw { is_within_a_click, throw_of }

const max_dents = 90
const max_drum_dents = 10

// A crash is over once she has had every shoe down, on the floor or a prop, for this many ticks.
const settling_time = 50

// Something that can be heard.
pub type Cue = step(Step) | extra_beat | peel(Int) | twang | whistle | idea | applause

pub data Dent { x: F64, strength: F64, made_at: Int }

pub type World {
  pub room: Room,
  // Where the props were put, which may have been on a wider stage than this.
  pub readonly arrangement: Props,
  pub readonly now: Int = 0,
  pub readonly body: Body,
  pub readonly grip: Grip? = none,
  pub readonly show: Show,
  pub readonly red_shoe: RedShoe = RedShoe(),
  // These two go by the world's clock. There's a tap for each pair.
  pub readonly latest_taps: List<Tap?> = List.filled(pair_count, none),
  pub readonly latest_extra_beat: Int? = none,
  // The prop that was last brought out, and when.
  pub readonly latest_arrival: (Prop, Int)? = none,
  // When a star was last pressed, if that one was refused.
  pub readonly star_refused_at: Int? = none,
  pub readonly dents: List<Dent> = [],
  // The drum's skin is dented as the floor is, but it springs back.
  pub readonly drum_dents: List<Dent> = [],
  // Where in the window she was pressed, for as long as that's only a click. A catch never is.
  click: Vector? = none,
  ticks_on_feet: Int = 0,
  // How she carries herself in the latest crash.
  fall: Stance = :flailing,
}
  // She's never crashing while she's held, so a throw can't wipe out a landing before it's learned.
  claim @grip is none or @show.act != :tumbling
  claim @click is none or @grip is not none

pub fn World.new(room: Room, routine: Routine = Routine(), arrangement: Props = Props()) -> World {
  claim result.show.is_at_the_top_of(routine) and result.arrangement == arrangement

  World { room, arrangement, body: Body(room), show: Show(routine) }
}

pub fn World.seconds(self) -> F64 { F64(@now) * tick_seconds }

// Where the props are now.
pub fn World.props(self) -> Props {
  claim result.are_within(@room) and result.has_the_same_out(@arrangement)
  claim if @arrangement.are_within(@room) { result == @arrangement }

  @arrangement.fitted(@room)
}

// Brings a prop out, or puts it away. Like moving one, that touches neither her nor the show.
pub fn World.toggle_prop(edit self, prop: Prop) {
  claim identical(self, World {
    ..old self,
    arrangement: @arrangement,
    latest_arrival: @latest_arrival,
  })

  claim @arrangement.has(prop) != old @arrangement.has(prop)

  @arrangement = @props().toggled(prop)
  if @arrangement.has(prop) { @latest_arrival = (prop, @now) }
}

pub fn World.move_prop(edit self, prop: Prop, goal: Int) {
  claim identical(self, World { ..old self, arrangement: @arrangement })
  claim @props() == (old self).props().moved(prop, goal, @room)

  @arrangement = @props().moved(prop, goal, @room)
}

pub fn World.is_red_shoe_held(self) -> Bool { @grip?.part == Part.red_shoe }

// Whether most of her weight has just come down at once.
pub fn World.is_shaking(self) -> Bool {
  @latest_taps.count(latest => latest is some(tap) and @now - tap.at < 40 and tap.step.force > 70)
    >= 8
}

// `pixel` is where a pointer is in the window, which stays put even if the stage shakes. The glove
// has none.
pub fn World.grab(edit self, part: Part, hand: Vector, pixel: Vector? = none) -> List<Cue> {
  claim @grip?.part == part and @show.landing == old @show.landing
  claim if old @show.act == :tumbling {
    @show.has_been_caught(old @show.routine)
  } else {
    @show == old @show
  }

  claim if old @show.act == :tumbling { @click is none } else { identical(@click, pixel) }
  claim every cue in result { cue == :whistle }

  @click = if @show.act == :tumbling { none } else { pixel }
  @show.catch_her()
  @grip = Grip(@body, part, @room.nearest(hand))
  if part == :red_shoe { [:whistle] } else { [] }
}

pub fn World.move_hand(edit self, hand: Vector, pixel: Vector? = none) {
  claim @show == old @show and @grip?.part == (old @grip)?.part
  claim if @grip is some(grip) and @room.holds(hand) { identical(grip.hand, hand) }

  // A click lasts until the pointer is 5 pixels from where it came down, and never starts again.
  claim if old @click is some(start) and pixel is some(now) and (now - start).length() < 5.0 {
    identical(@click, old @click)
  } else {
    @click is none
  }

  is_near = @click is some(start) and pixel is some(now) and is_within_a_click(start, now)
  if not is_near { @click = none }
  if edit @grip is some(grip) { grip.move_to(hand, @body, @room) }
}

pub fn World.release(edit self) -> List<Cue> {
  // Letting go starts a new crash if it's a throw, and otherwise leaves the show alone.
  claim @grip is none and @show.routine == old @show.routine
  claim if throw_of returned some(_) {
    @show.act == :tumbling and @show.clock == 0 and @show.landing.taps.is_empty()
  } else {
    @show == old @show
  }

  // A click is never a throw, whatever her body is doing.
  spec was_click = old @click is not none
  claim if was_click {
    result.is_empty() and identical(self, World { ..old self, grip: none, click: none })
  }

  // Otherwise it's a throw if any shoe has more than 130 units to fall, so that its landing is
  // heard.
  claim every bead in 1..=pair_count {
    if old @grip is not none and not was_click and old @body.gap(bead) > 130.0 {
      @show.act == :tumbling
    }
  }

  // A tail that has just been cracked is whipped, wherever it is now and whatever she's doing.
  claim if old @grip is some(grip) and not was_click and grip.has_cracked_her_tail() {
    @show.act == :tumbling and @fall == :whipped
  }

  claim every cue in result { cue == :twang }

  grip = @grip.take() else return []
  is_click = @click.take() is not none
  throw = throw_of(grip, @body, @props(), is_click, @show.is_performing()) else return []
  @fall = launch(edit @body, grip, throw)
  @show.throw()
  @ticks_on_feet = 0
  if grip.is_stuck() { [:twang] } else { [] }
}

pub fn World.forget(edit self, lesson_id: Int) {
  claim @show.has_forgotten(lesson_id, old @show)
  claim identical(self, World { ..old self, show: @show })

  @show.forget(lesson_id)
}

pub fn World.toggle_star(edit self, lesson_id: Int) {
  claim @show.has_toggled_star(lesson_id, old @show)
  claim identical(self, World { ..old self, show: @show, star_refused_at: @star_refused_at })

  @star_refused_at = if @show.routine.refuses_star(lesson_id) { @now } else { none }
  @show.toggle_star(lesson_id)
}

pub fn World.adopt(edit self, routine: Routine) {
  claim @show.routine == routine and @show.has_adopted(routine, old @show)
  claim identical(self, World { ..old self, show: @show })

  @show.adopt(routine)
}

spec fn steps_in(cues: [Cue]) -> [Step] {
  cues.filter_map(cue => if cue is :step(step) { some(step) } else { none })
}

spec fn extra_beats_in(cues: [Cue]) -> Int { cues.count(cue => cue == :extra_beat) }

// A claim can't edit a show, so it edits a copy through this.
fn ticked(show: Show, footfalls: [Step], has_settled: Bool) -> Show {
  var next = copy show
  next.tick(footfalls, has_settled)
  next
}

// Two shows that are at the same moment of the same dance, whatever their stars.
spec fn are_in_step(a: Show, b: Show) -> Bool {
  (a.act, a.clock, a.lesson_index) == (b.act, b.clock, b.lesson_index)
    and (a.is_debut, a.bows_taken) == (b.is_debut, b.bows_taken)
    and a.routine.lessons.size == b.routine.lessons.size
    and every i, lesson in a.routine.lessons { lesson.rhythm == b.routine.lessons[i].rhythm }
}

// A star leaves a show in step with one that didn't get it. Until her next accident, they stay in
// step, and she dances the same taps in both.
pub proof fn stars_change_no_tap(a: Show, b: Show, id: Int, footfalls: [Step], has_settled: Bool) {
  claim if a.has_toggled_star(id, b) { are_in_step(a, b) }
  claim if are_in_step(a, b) { a.steps() == b.steps() }

  // The bounds only keep her counts from overflowing, which would take millions of years.
  claim if are_in_step(a, b)
      and a.act != :tumbling
      and max(a.clock, a.bows_taken) < Size.largest() {
    are_in_step(ticked(a, footfalls, has_settled), ticked(b, footfalls, has_settled))
  }
}

// Moves on by one tick, and returns what's heard in it.
pub fn World.tick(edit self) -> List<Cue> {
  // The show moves on by just one tick, and is told of every footfall that the physics reports.
  claim @now == old @now + 1 and Body.tick.calls.size == 1
  claim every Body.tick returned footfalls {
    @show == ticked(old @show, footfalls, @ticks_on_feet >= settling_time)
  }

  // The taps that are heard are those footfalls in a crash, and otherwise the steps of her dance.
  claim every Body.tick returned footfalls {
    steps_in(result) == if old @show.act == :tumbling { footfalls } else { @show.steps() }
  }

  // Each footfall has the sound of whatever is under that pair now.
  claim every Body.tick returned footfalls {
    every step in footfalls {
      step.surface == @props().ground_at(@body.bead(step.pair + 1).x).surface
    }
  }

  // Unless its ten seconds are up, a crash ends only when every shoe is down.
  claim if old @show.act == :tumbling and @show.act != :tumbling {
    @body.is_on_her_feet() or (old @show.clock + 1) * tick_ms >= 10_000
  }

  // The red shoe's beat is heard once when it's due, and never while it's held, in a crash, or
  // close to a real tap.
  claim extra_beats_in(result) == if @red_shoe.countdown(@show) == 0 { 1 } else { 0 }
  claim if @grip?.part == Part.red_shoe or @show.act == :tumbling { extra_beats_in(result) == 0 }
  claim if extra_beats_in(result) > 0 { has_elbow_room(@show) }

  // However long a click lasts, it's still a click, and it teaches nothing.
  claim identical(@click, old @click) and (@click is none or @show.routine == old @show.routine)

  // The stage that she stays on is the present one, even if the window has just shrunk.
  claim every bead in @body.spine.beads { @room.holds(bead) }
  claim if @grip is some(grip) { grip.is_within(@room) }

  @now += 1
  var cues = @pull()
  footfalls = @body.tick(@room, @props(), @stance())
  @ticks_on_feet = if @body.is_on_her_feet() { @ticks_on_feet + 1 } else { 0 }
  steps = @perform(footfalls)
  for at, step in steps {
    invariant steps_in(cues) == steps[..at] and extra_beats_in(cues) == 0

    cues.push(:step(step))
  }

  if @misbehave() { cues.push(:extra_beat) }
  if @show.clock == 0 and @show.act == :inspired { cues.push(:idea) }
  if @show.clock == 0 and @show.act == :bowing and @show.is_debut { cues.push(:applause) }
  cues
}

// Moves the show on, and returns its taps. Outside a crash, a shoe that was tugged off the ground
// is put back quietly, to spare the dance.
fn World.perform(edit self, footfalls: [Step]) -> List<Step> {
  claim if old @show.act == :tumbling {
    result == footfalls and result == @show.landing.steps_at(old @show.landing.ticks_heard)
  } else {
    result == @show.steps()
  }

  claim @show == ticked(old @show, footfalls, @ticks_on_feet >= settling_time)
  claim (@now, @ticks_on_feet) == old (@now, @ticks_on_feet) and @body.is_down == old @body.is_down
  claim if old @show.act == :tumbling and @show.act != :tumbling {
    @ticks_on_feet > 0 or (old @show.clock + 1) * tick_ms >= 10_000
  }

  was_tumbling = @show.act == :tumbling
  @show.tick(footfalls, @ticks_on_feet >= settling_time)
  steps: List<Step> = if was_tumbling { footfalls } else { @show.steps() }
  for step in steps {
    @latest_taps[step.pair] = Tap { at: @now, step }
    @leave_mark(step.pair, step.strength())
    if not was_tumbling { @step_toward_center(step.pair) }
  }

  steps
}

// Gives the red shoe its chance, and returns whether it took it.
fn World.misbehave(edit self) -> Bool {
  claim @show == old @show
  claim result == (@red_shoe.countdown(@show) == 0)
  claim if @is_red_shoe_held() or @show.act == :tumbling { not result }
  claim if result { has_elbow_room(@show) }

  @red_shoe.tick(@is_red_shoe_held())
  if @red_shoe.countdown(@show) != 0 { return false }
  @latest_extra_beat = @now
  @leave_mark(red_pair, 0.3)
  true
}

fn World.pull(edit self) -> List<Cue> {
  claim steps_in(result).is_empty() and extra_beats_in(result) == 0

  edit grip = @grip else return []
  if @show.is_performing() { grip.trot_along(@body, @room) }
  grip.pull(edit @body, @room).map(pair => Cue.peel(pair))
}

fn World.stance(self) -> Stance {
  if @grip is some(grip) { return grip.stance() }
  match @show.act {
    :tumbling => @fall
    :dazed => :sprawled
    else => :upright
  }
}

// Her steps travel, so that she dances her way back into the spotlight.
fn World.step_toward_center(edit self, pair: Int) {
  @body.push(pair + 1, xy((-1.5 * @body.bead(5).x).clamp(-350.0, 350.0), 0.0))
}

// This goes by what the pair is really on, whatever its tap sounds like.
fn World.leave_mark(edit self, pair: Int, strength: F64) {
  if not @body.is_down[pair] { return }
  dent = Dent { x: @body.bead(pair + 1).x, strength, made_at: @now }
  match @body.footings[pair + 1].ground.surface {
    :floor => add_dent(edit @dents, dent, max_dents)
    :drum => add_dent(edit @drum_dents, dent, max_drum_dents)
    :stairs => {}
  }
}

fn add_dent(edit dents: List<Dent>, dent: Dent, most: Int) {
  if dents.size == most { _ = dents.remove(0) }
  dents.push(dent)
}
