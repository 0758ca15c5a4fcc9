// Puts the picture together, on two canvases: the scenery behind, and all that moves in front.
import browser
import ../rules/camera { Camera }
import ../rules/geometry { xy }
import ./clay { Clay, prepare }
import ./scenery { paint_scenery }

pub fn set_scene(
  backdrop: HTMLCanvasElement,
  camera: Camera,
  pixel_ratio: F64,
  tile: HTMLCanvasElement,
) {
  density = camera.zoom() * pixel_ratio
  corner = camera.to_stage(0.0, 0.0)
  size = xy(camera.width, camera.height) / camera.zoom()
  paint_scenery(Clay(prepare(backdrop, corner, size, density), density, tile), camera)
}
