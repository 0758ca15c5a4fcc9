// What she's doing now, and what she does next. Neither her body nor your hand appears here, so no
// amount of tugging can put her off the beat.
import ./rhythm { Rhythm, Step, longest_tumble, tick_ms }
import ./routine { Lesson, Routine }

// These are all in ticks.
pub const lead_in = 70
pub const flourish = 150
const daze = 110
const rise = 90
const inspiration = 130
const bow = 250

// If she's caught after no more taps than this, they're only a scrap of a lesson.
const longest_scrap = 2

pub type Act = waiting | tumbling | dazed | rising | inspired | dancing | bowing

pub type Show {
  pub readonly routine: Routine = Routine(),
  pub readonly act: Act = :waiting,
  // The ticks since this act began.
  pub readonly clock: Size = 0,
  // What's been heard of the latest crash.
  pub readonly landing: Rhythm = Rhythm(),
  // In a crash, the place in the routine of the lesson that she'll give up for it, if any.
  pub readonly leaving: Int? = none,
  // The place in the routine of the lesson that she's on. The number on its card is its id.
  pub readonly lesson_index: Size = 0,
  // A new lesson is danced once by itself, and gets a bow of its own.
  pub readonly is_debut: Bool = false,
  pub readonly bows_taken: Size = 0,
}
  claim @act == :waiting or @act == :tumbling or @lesson_index < @routine.lessons.size
  claim if @act == :waiting { @routine.lessons.is_empty() }
  // The lesson that's leaving never has a star. Until a crash has its card, it's the oldest such.
  claim if @act == :tumbling { @routine.can_give_up(@leaving) }
  claim if @act == :tumbling and @landing.taps.size < 3 { @leaving == @routine.next_to_go() }

pub fn Show.new(routine: Routine = Routine()) -> Show {
  claim result.is_at_the_top_of(routine)

  Show { routine, act: if routine.lessons.is_empty() { :waiting } else { :dancing } }
}

// She's about to dance this routine from the top, or is waiting if it's empty.
pub spec fn Show.is_at_the_top_of(self, routine: Routine) -> Bool {
  @routine == routine
    and if routine.lessons.is_empty() { @act == :waiting } else { @is_starting(0) }
}

// The lesson that she's dancing, if she's dancing.
pub fn Show.lesson(self) -> read Lesson? {
  if @act == :dancing { @routine.lessons[@lesson_index] } else { none }
}

pub fn Show.is_performing(self) -> Bool { @act is :dancing | :bowing }

// While she's dancing, this is the tick of the lesson that she has reached.
pub fn Show.beat(self) -> Int { @clock - lead_in }

// The steps that she dances at this tick.
pub fn Show.steps(self) -> List<Step> {
  claim if @act != :dancing { result.is_empty() }
  claim if @act == :dancing {
    result == @routine.lessons[@lesson_index].rhythm.steps_at(@clock - lead_in)
  }

  lesson = @lesson() else return []
  lesson.rhythm.steps_at(@beat())
}

// Whether a crash or a lesson has had its first tap, so that the next has to come just on time.
pub fn Show.is_mid_rhythm(self) -> Bool {
  claim if @act == :tumbling { result == (@landing.ticks_heard > 0) }
  claim if @act == :dancing { result == (@clock >= lead_in) }

  (@act == :tumbling and not @landing.taps.is_empty()) or (@act == :dancing and @beat() >= 0)
}

// Whether she's in a crash that will be a lesson, even if she's caught now.
pub fn Show.is_sure_to_learn(self) -> Bool {
  @act == :tumbling and @landing.taps.size > longest_scrap
}

pub fn Show.duration(self) -> Int {
  match @act {
    :waiting => Int.max_value()
    :tumbling => longest_tumble
    :dazed => daze
    :rising => rise
    :inspired => inspiration
    :dancing => lead_in + @routine.lessons[@lesson_index].rhythm.length() + flourish
    :bowing => bow
  }
}

// How much of this act is over, from 0 to 1.
pub fn Show.progress(self) -> F64 { F64(@clock) / F64(@duration()) }

pub fn Show.throw(edit self) {
  claim @act == :tumbling and @clock == 0 and @landing.taps.is_empty() and @routine == old @routine

  leaving = place_to_give_up(@routine, none)
  self = Show { ..self, act: :tumbling, clock: 0, landing: Rhythm(), leaving }
}

// Which of a routine's lessons makes way for a crash, if any has to. A card that has already made
// way is still the one, so long as it can be. Otherwise it's her oldest without a star.
fn place_to_give_up(routine: Routine, made_way: Lesson?) -> Int? {
  if made_way is some(lesson) and routine.place_of(lesson) is some(place) {
    if routine.can_give_up(place) { return place }
  }

  routine.next_to_go()
}

// The lesson whose card has made way for this crash. None does until the crash has its own card.
fn Show.made_way(self) -> read Lesson? {
  if @is_sure_to_learn() { @routine.lessons[try @leaving] } else { none }
}

// The most ticks that she can still spend on an accident, which is under 12 seconds' worth.
spec fn Show.recovery_left(self) -> Int {
  claim 0 <= result * tick_ms < 12_000

  match @act {
    :tumbling => max(longest_tumble - @clock, 1) + daze + rise + inspiration
    :dazed => max(daze - @clock, 1) + rise + inspiration
    :rising => max(rise - @clock, 1) + inspiration
    :inspired => max(inspiration - @clock, 1)
    else => 0
  }
}

// Her landing has been added to this routine once, and is the lesson that she's about to dance. If
// no shoe landed, there was nothing to add.
pub spec fn Show.has_learned_her_landing(self, before: Routine) -> Bool {
  if @landing.taps.is_empty() { return @routine == before }
  @routine.has_added(@landing, before, @leaving)
    and @act == :dazed
    and @is_debut
    and @lesson_index == @routine.lessons.size - 1
    and @routine.lessons[@lesson_index].rhythm == @landing
}

// A tick has passed, and nothing else has changed.
spec fn Show.carries_on_from(self, before: Show) -> Bool {
  @clock == before.clock + 1 and self == Show { ..before, clock: @clock }
}

// She's at the start of this lesson, in a run through the whole routine.
spec fn Show.is_starting(self, lesson_index: Int) -> Bool {
  @act == :dancing and @lesson_index == lesson_index and @clock == 0 and not @is_debut
}

// Moves on by one tick, in which `footfalls` hit the floor or a prop.
pub fn Show.tick(edit self, footfalls: [Step], has_settled: Bool) {
  // An accident always comes to an end.
  claim @recovery_left() == 0 or @recovery_left() < (old self).recovery_left()

  // She hears every footfall of a crash, and what she has heard stays as it was.
  claim if old @act == :tumbling { @landing.steps_at(old @landing.ticks_heard) == footfalls }
  claim every tick in 0..old @landing.ticks_heard {
    @landing.steps_at(tick) == (old @landing).steps_at(tick)
  }

  // From the first footfall on, every tick counts, so she hears the silences too.
  claim if old @act == :tumbling and not (footfalls.is_empty() and (old @landing).taps.is_empty()) {
    @landing.ticks_heard == old @landing.ticks_heard + 1
  } else {
    @landing == old @landing
  }

  // She listens until she has settled, or for ten seconds. Only a throw starts a crash.
  claim (@act == :tumbling)
    == (old @act == :tumbling and not has_settled and (old @clock + 1) * tick_ms < 10_000)
  claim if @act == :tumbling { @clock == old @clock + 1 }

  // The end of a crash teaches one lesson, and no other tick changes her routine.
  claim if old @act == :tumbling and @act != :tumbling {
    @has_learned_her_landing(old @routine)
  } else {
    @routine == old @routine
  }

  // No accident pushes out a starred lesson, or any but the one that was leaving.
  claim @routine.has_the_starred_of(old @routine) and @leaving == old @leaving

  // She goes on to dance that same lesson, from its start.
  claim if old @act is :dazed | :rising | :inspired {
    (@lesson_index, @is_debut) == old (@lesson_index, @is_debut)
      and (@recovery_left() > 0 or (@act == :dancing and @clock == 0))
  }

  // Each time round, a dance begins before its first tap.
  claim if @act == :dancing and (old @act != :dancing or @lesson_index != old @lesson_index) {
    @beat() < 0
  }

  // A dance never skips a tick or repeats one, and doesn't end while it has a tap to come.
  claim if old @act == :dancing
      and old @beat() < old @routine.lessons[@lesson_index].rhythm.length() {
    @act == :dancing and @lesson_index == old @lesson_index and @clock == old @clock + 1
  }

  // She dances a lesson to its end. Then she bows, if it's new or the last, or else dances the
  // next.
  claim if old @act == :dancing {
    if old @clock + 1 < lead_in + old @routine.lessons[@lesson_index].rhythm.length() + flourish {
      @carries_on_from(old self)
    } else if old @is_debut or old @lesson_index == @routine.lessons.size - 1 {
      @act == :bowing and @clock == 0
    } else {
      @is_starting(old @lesson_index + 1)
    }
  }

  // After a bow, she starts the whole routine from the top.
  claim if old @act == :bowing {
    if old @clock + 1 < bow { @carries_on_from(old self) } else { @is_starting(0) }
  }

  @clock += 1
  if @act == :tumbling { @landing.hear(footfalls) }
  if @clock >= @duration() or (@act == :tumbling and has_settled) { @end_act() }
}

// She has learned her landing if it had three taps or more. Otherwise her routine is as it was, and
// she's back at the top of it.
pub spec fn Show.has_been_caught(self, before: Routine) -> Bool {
  if @landing.taps.size >= 3 { @has_learned_her_landing(before) } else { @is_at_the_top_of(before) }
}

// Catching her cuts a crash short. She learns as much of it as there was, unless that's a scrap.
pub fn Show.catch_her(edit self) {
  claim if old @act != :tumbling { self == old self }
  claim @act != :tumbling and @landing == old @landing
  claim @routine.has_the_starred_of(old @routine) and @leaving == old @leaving
  claim if old @act == :tumbling { @clock == 0 and @has_been_caught(old @routine) }

  if @act != :tumbling { return }
  if @is_sure_to_learn() { @end_tumble() } else { @start_from_the_top() }
}

// Takes up a changed routine without disturbing her crash, or the lesson that she's on. If that
// lesson isn't in it, or she's only waiting, this changes nothing and returns false.
fn Show.carry_on_with(edit self, routine: Routine) -> Bool {
  if @act == :waiting { return false }
  if @act == :tumbling {
    self = Show { ..self, routine, leaving: place_to_give_up(routine, @made_way()) }
  } else {
    lesson_index = routine.place_of(@routine.lessons[@lesson_index]) else return false
    self = Show { ..self, routine, lesson_index }
  }

  true
}

// Just that lesson has gone, which hasn't disturbed a crash or any other lesson.
pub spec fn Show.has_forgotten(self, id: Int, before: Show) -> Bool {
  if @routine.lessons != before.routine.lessons.filter(lesson => lesson.id != id) { return false }
  is_undisturbed = (@act, @clock, @landing) == (before.act, before.clock, before.landing)
    and (@is_debut, @bows_taken) == (before.is_debut, before.bows_taken)
  if before.act is :waiting | :tumbling { return is_undisturbed }
  current = before.routine.lessons[before.lesson_index]
  if current.id == id { return @act is :waiting | :dancing and @clock == 0 }
  is_undisturbed and @routine.lessons[@lesson_index] == current
}

pub fn Show.forget(edit self, id: Int) {
  claim @has_forgotten(id, old self)

  index = @routine.lessons.find_where(lesson => lesson.id == id) else return
  var routine = copy @routine
  routine.forget(index)
  if @carry_on_with(routine) { return }

  // She was on that lesson, so she starts the one that came after it.
  act: Act = if routine.lessons.is_empty() { :waiting } else { :dancing }
  lesson_index = if index < routine.lessons.size { index } else { 0 }
  self = Show { ..self, routine, act, lesson_index, clock: 0, is_debut: false }
}

// Just that star has changed, and she's at the same moment of the same act.
pub spec fn Show.has_toggled_star(self, id: Int, before: Show) -> Bool {
  @routine.has_toggled_star(id, before.routine)
    and self == Show { ..before, routine: @routine, leaving: @leaving }
}

pub fn Show.toggle_star(edit self, id: Int) {
  claim @has_toggled_star(id, old self)
  claim @steps() == (old self).steps()

  // Once a card has made way for a crash, a star on any other doesn't change which one goes.
  claim if (old self).is_sure_to_learn() and old @leaving is some(place) {
    @leaving == place or @routine.lessons[place].id == id
  }

  var routine = copy @routine
  routine.toggle_star(id)

  // A star removes no lesson, so this is refused only if she has none to star.
  _ = @carry_on_with(routine)
}

// She has this routine now. That hasn't disturbed a crash, or a lesson that's still in it.
pub spec fn Show.has_adopted(self, routine: Routine, before: Show) -> Bool {
  if before.act == :waiting { return @is_at_the_top_of(routine) }
  if before.act == :tumbling { return self == Show { ..before, routine, leaving: @leaving } }
  current = before.routine.lessons[before.lesson_index]
  if routine.lessons.any(lesson => (lesson.id, lesson.rhythm) == (current.id, current.rhythm)) {
    self == Show { ..before, routine, lesson_index: @lesson_index }
      and routine.lessons[@lesson_index].id == current.id
  } else {
    @is_at_the_top_of(routine)
  }
}

// Takes up the routine that another page has kept.
pub fn Show.adopt(edit self, routine: Routine) {
  claim @routine == routine and @has_adopted(routine, old self)

  // A star from elsewhere doesn't interrupt her.
  claim every id: Int {
    if routine.has_toggled_star(id, old @routine) and old @act != :waiting {
      @has_toggled_star(id, old self)
    }
  }

  // Once a card has made way for a crash, it's still the one that goes, if it still can be.
  claim if (old self).is_sure_to_learn() and old @leaving is some(was) {
    every place, lesson in routine.lessons {
      if routine.can_give_up(place) and lesson == (old @routine).lessons[was] { @leaving == place }
    }
  }

  if not @carry_on_with(routine) { self = Show(routine) }
}

fn Show.end_act(edit self) {
  match @act {
    :waiting => return
    :tumbling => @end_tumble()
    :dazed => @begin(:rising)
    :rising => @begin(:inspired)
    :inspired => @begin(:dancing)
    :dancing if @is_debut or @lesson_index == @routine.lessons.size - 1 => @begin(:bowing)
    :dancing => {
      @lesson_index += 1
      @begin(:dancing)
    }
    :bowing => {
      @bows_taken += 1
      @start_from_the_top()
    }
  }
}

fn Show.end_tumble(edit self) {
  proved require @act == :tumbling

  if @landing.taps.is_empty() { return @start_from_the_top() }
  @routine.learn(@landing, @leaving)
  @lesson_index = @routine.lessons.size - 1
  @is_debut = true
  @act = :dazed
  @clock = 0
}

fn Show.start_from_the_top(edit self) {
  @lesson_index = 0
  @is_debut = false
  @begin(if @routine.lessons.is_empty() { :waiting } else { :dancing })
}

fn Show.begin(edit self, act: Act) {
  proved require act == :waiting or (act != :tumbling and @lesson_index < @routine.lessons.size)
  proved require act != :waiting or @routine.lessons.is_empty()

  @act = act
  @clock = 0
}
