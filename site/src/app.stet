import ./playbill { Playbill }
import ./rules/program { caption }
import ./rules/stunt { Trick }
import ./stage { Stage }
import ./theater

view Page() {
  <main class="dark">
    <h1 class="sr-only">"Tap Lessons for a Centipede"</h1>
    <Stage/>
    <footer>
      <p class="caption" role="status">{caption(theater.world)}</p>
      <Controls/>
      <Playbill/>
    </footer>
  </main>
}

view Controls() {
  <div class="controls">
    for trick in Trick.all {
      // A button that was really disabled would lose the keyboard's focus.
      <button aria-disabled={theater.stunt is not none} on.click={theater.call_stagehand(trick)}>
        {trick.label}
      </button>
    }
  </div>
}
