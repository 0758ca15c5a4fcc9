import icons { Icon }
import ./memory
import ./playbill { Playbill }
import ./rules/program { caption, longest_caption }
import ./rules/props { Prop }
import ./rules/stunt { Trick }
import ./rules/world { World }
import ./sound { Speaker, WebAudio }
import ./stage { Stage }
import ./theater

with Speaker = WebAudio {}

// No page changes her routine, or keeps one, without first looking at what another may have kept.
claim before World.tick(_) { memory.news called }
claim before World.grab(_, _, _, _) { memory.news called }
claim before World.forget(_, _) { memory.news called }
claim before World.toggle_star(_, _) { memory.news called }
claim before memory.keep(_) { memory.news called }

view Page() {
  <main
    class="dark"
    on.pointerdown={if not event.touch { sound.wake() }}
    on.pointerup={sound.wake()}
    on.keydown={sound.wake()}
  >
    <h1 class="sr-only">"Tap Lessons for a Centipede"</h1>
    <Stage/>
    <footer>
      <div class="caption-room" data-longest={longest_caption}>
        <p class="caption" role="status">{caption(theater.world)}</p>
      </div>
      <Controls/>
      <Playbill/>
    </footer>
  </main>
}

view Controls() {
  <div class="controls">
    <div class="tricks">
      <div class="throws"><TrickButtons are_throws={true}/></div>
      <div class="for-keyboards"><TrickButtons are_throws={false}/></div>
    </div>
    for prop in Prop.all { <PropButton prop={prop}/> }
    <button class="sound" aria-label="Sound" aria-pressed={sound.is_on} on.click={sound.toggle()}>
      <Icon name={if sound.is_on { icons.volume_2 } else { icons.volume_x }}/>
    </button>
  </div>
}

view TrickButtons(are_throws: Bool) {
  for trick in Trick.all.filter(trick => trick.is_throw() == are_throws) {
    // A button that was really disabled would lose the keyboard's focus.
    <button aria-disabled={theater.stunt is not none} on.click={theater.call_stagehand(trick)}>
      {trick.label}
    </button>
  }
}

view PropButton(prop: Prop) {
  <button
    class="prop"
    aria-pressed={theater.world.arrangement.has(prop)}
    aria-keyshortcuts="ArrowLeft ArrowRight"
    on.click={theater.toggle_prop(prop)}
    on.keydown.left={theater.nudge(prop, -1)}
    on.keydown.right={theater.nudge(prop, 1)}
  >
    {prop.label}
  </button>
}
