import ./stage { Stage }

view Page() {
  <main class="dark">
    <h1 class="sr-only">"Tap Lessons for a Centipede"</h1>
    <Stage/>
  </main>
}
