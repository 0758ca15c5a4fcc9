import browser
import ./paint/clay { grain_tile }
import ./paint/picture { set_scene }
import ./rules/camera { Camera }

fn paint(canvas: HTMLCanvasElement) {
  camera = Camera {
    width: F64(max(canvas.client_width, 1)),
    height: F64(max(canvas.client_height, 1)),
  }

  set_scene(canvas, camera, window.device_pixel_ratio, grain_tile())
}

view Page() {
  <main class="dark">
    <h1 class="sr-only">"Tap Lessons for a Centipede"</h1>
    <div class="stage">
      <canvas id="scenery" aria-hidden="true" on.mount={paint(element)}></canvas>
    </div>
  </main>
}
