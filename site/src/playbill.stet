// Her routine, as a row of cards. In each score, time runs to the right, and her head is at the
// top.
import icons { Icon }
import ./paint/sprites { pair_color }
import ./rules/program { Playhead, Score }
import ./rules/red_shoe { red_pair }
import ./rules/rhythm { Step }
import ./rules/routine { max_lessons }
import ./theater

pub view Playbill() {
  live scores = program.scores(theater.world)
  live playhead = program.playhead(theater.world)

  <ol class="playbill" aria-label="Her routine" tabindex="-1">
    for score in @scores {
      <Card
        score={score}
        playhead={if @playhead?.score_id == score.id { @playhead } else { none }}
      />
    }
    for place in @scores.size..max_lessons {
      <li class="vacant" aria-hidden="true">
        if place == @scores.size { "An accident waiting to happen" }
      </li>
    }
  </ol>
}

view Card(score: Score, playhead: Playhead?) {
  <li class="lesson" class.starred={score.is_starred} aria-current={playhead is not none}>
    <h2>{score.title}</h2>
    <small>{score.summary()}</small>
    if score.is_learned {
      <button
        class="star ghost icon small"
        aria-label="Star {score.title}, lesson {score.id}"
        aria-pressed={score.is_starred}
        aria-disabled={theater.world.show.routine.refuses_star(score.id)}
        on.click={theater.toggle_star(score.id)}
      >
        <Icon name={icons.star}/>
      </button>
      <button
        class="forget ghost icon small"
        aria-label="Forget {score.title}, lesson {score.id}"
        aria-disabled={theater.forget.running}
        on.click={theater.forget(score.id)}
      >
        <Icon name={icons.x}/>
      </button>
    }
    <Notes score={score} playhead={playhead}/>
  </li>
}

view Notes(score: Score, playhead: Playhead?) {
  <svg viewBox="0 0 220 60" aria-hidden="true">
    <path class="staff" d="M0 8 H220 M0 19 H220 M0 30 H220 M0 41 H220 M0 52 H220"/>
    if playhead is some(now) {
      x = note_x(score, max(now.beat, 0))
      <line x1={x} x2={x} y1="2" y2="58"/>
    }
    for i, tap in score.rhythm.taps key i {
      <Note
        step={tap.step}
        x={note_x(score, tap.at)}
        is_to_come={playhead is some(now) and now.beat < tap.at}
      />
    }
    if playhead?.extra_beat is some(tick) {
      <circle class="extra" cx={note_x(score, tick)} cy={note_y(red_pair)} r="5.5"/>
    }
  </svg>
}

// A floor tap is a dot, a drum tap a triangle, and a stair tap a square.
view Note(step: Step, x: F64, is_to_come: Bool) {
  (y, size) = (F64(note_y(step.pair)), 3.0 + 2.5 * step.strength())
  color = pair_color(step.pair)

  match step.surface {
    :floor => <circle
      class="tap"
      class.to-come={is_to_come}
      cx={x}
      cy={y}
      r={size}
      fill="hsl({color.hue} {color.saturation}% {color.lightness}%)"
    />
    :drum => <path
      class="tap"
      class.to-come={is_to_come}
      d="M{x} {y + 1.2 * size} l{1.3 * size} {-2.2 * size} h{-2.6 * size} Z"
      fill="hsl({color.hue} {color.saturation}% {color.lightness}%)"
    />
    :stairs => <rect
      class="tap"
      class.to-come={is_to_come}
      x={x - size}
      y={y - size}
      width={2.0 * size}
      height={2.0 * size}
      fill="hsl({color.hue} {color.saturation}% {color.lightness}%)"
    />
  }
}

fn note_x(score: Score, tick: Int) -> F64 { 10.0 + 204.0 * score.place_of(tick) }

fn note_y(pair: Int) -> Int { 8 + 5 * pair }
