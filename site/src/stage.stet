// The canvases, and the loop that draws on them.
import browser
import ./paint/clay { grain_pixels }
import ./paint/picture { Canvases, Picture }
import ./rules/camera { Camera }
import ./theater

pub view Stage() {
  <div class="stage" class.shaking={theater.world.is_shaking()}>
    <canvas id="scenery" aria-hidden="true"></canvas>
    <canvas
      id="show"
      role="img"
      aria-label="A plasticine centipede in tap shoes, one of them red, on a little clay stage"
      class.within-reach={theater.within_reach is some(:her(_))}
      class.sliding={theater.is_dragging or theater.within_reach is some(:prop(_))}
      class.held={theater.is_held}
      on.pointerdown={theater.press(event)}
      on.pointermove={theater.move(event)}
      on.pointerup={theater.lift(event)}
      on.pointercancel={theater.lift(event)}
      on.mount={await perform(element)}
    ></canvas>
  </div>
}

fn perform(front: HTMLCanvasElement) {
  back = document.element("canvas#scenery")
  canvases = Canvases { back, front, grain: grain_pixels() }
  var picture = set_scene(canvases)
  var last_frame = await Window.next_frame()
  loop {
    if not picture.fits(camera_for(front), pixel_ratio()) {
      picture = set_scene(canvases)
    } else if picture.is_spoiled() {
      picture = Picture(canvases, camera_for(front), pixel_ratio())
    } else {
      // A spoiled picture's scenery comes back a layer at a time, since a long frame would be
      // heard.
      picture.paint_layer()
    }

    picture.draw(theater.world, theater.pointer, theater.stunt)
    now = await Window.next_frame()
    theater.advance(now - last_frame)
    last_frame = now
  }
}

fn set_scene(canvases: Canvases) -> Picture {
  camera = camera_for(canvases.front)
  theater.look_through(camera)
  var picture = Picture(canvases, camera, pixel_ratio())
  picture.paint_scenery()
  picture
}

fn camera_for(canvas: HTMLCanvasElement) -> Camera {
  Camera { width: F64(max(canvas.client_width, 100)), height: F64(max(canvas.client_height, 100)) }
}

// Soft clay gains nothing from more pixels than this.
fn pixel_ratio() -> F64 { min(window.device_pixel_ratio, 2.0) }
