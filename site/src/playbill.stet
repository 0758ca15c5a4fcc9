// Her routine, as a row of cards. In each score, time runs to the right, and her head is at the
// top.
import icons { Icon }
import ./paint/sprites { pair_color }
import ./rules/program { Playhead, Score }
import ./rules/red_shoe { red_pair }
import ./rules/routine { max_lessons }
import ./theater

pub view Playbill() {
  live scores = program.scores(theater.world)
  live playhead = program.playhead(theater.world)

  <ol class="playbill" aria-label="Her routine" tabindex="-1">
    for score in @scores {
      <Card
        score={score}
        playhead={if @playhead?.score_id == score.id { @playhead } else { none }}
      />
    }
    for place in @scores.size..max_lessons {
      <li class="vacant" aria-hidden="true">
        if place == @scores.size { "An accident waiting to happen" }
      </li>
    }
  </ol>
}

view Card(score: Score, playhead: Playhead?) {
  <li class="lesson" aria-current={playhead is not none}>
    <h2>{score.title}</h2>
    <small>{score.summary()}</small>
    if score.is_learned {
      <button
        class="ghost icon small"
        aria-label="Forget {score.title}, lesson {score.id}"
        on.click={theater.forget(score.id)}
      >
        <Icon name={icons.x}/>
      </button>
    }
    <Notes score={score} playhead={playhead}/>
  </li>
}

view Notes(score: Score, playhead: Playhead?) {
  <svg viewBox="0 0 220 60" aria-hidden="true">
    <path class="staff" d="M0 8 H220 M0 19 H220 M0 30 H220 M0 41 H220 M0 52 H220"/>
    if playhead is some(now) {
      x = note_x(score, max(now.beat, 0))
      <line x1={x} x2={x} y1="2" y2="58"/>
    }
    for i, tap in score.rhythm.taps key i {
      color = pair_color(tap.step.pair)
      <circle
        class="tap"
        class.to-come={playhead is some(now) and now.beat < tap.at}
        cx={note_x(score, tap.at)}
        cy={note_y(tap.step.pair)}
        r={3.0 + 2.5 * tap.step.strength()}
        fill="hsl({color.hue} {color.saturation}% {color.lightness}%)"
      />
    }
    if playhead?.extra_beat is some(tick) {
      <circle class="extra" cx={note_x(score, tick)} cy={note_y(red_pair)} r="5.5"/>
    }
  </svg>
}

fn note_x(score: Score, tick: Int) -> F64 { 10.0 + 204.0 * score.place_of(tick) }

fn note_y(pair: Int) -> Int { 8 + 5 * pair }
