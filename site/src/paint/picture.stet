// Puts the picture together, on two canvases: the scenery behind, and all that moves in front.
import browser
import ../rules/camera { Camera, apron }
import ../rules/figure { Figure }
import ../rules/geometry { Vector, xy }
import ../rules/stunt { Stunt }
import ../rules/world { World }
import ./centipede { draw_centipede }
import ./clay { Clay, prepare }
import ./effects { draw_dents, draw_effects, draw_props }
import ./face { draw_head }
import ./pen { Pen, placed }
import ./sprites { Sprites, Workbench }
import ./scenery { paint_scenery }

pub data Canvases { back: HTMLCanvasElement, front: HTMLCanvasElement, tile: HTMLCanvasElement }

pub type Picture { camera: Camera, pixel_ratio: F64, pen: Pen, sprites: Sprites }

// Paints the scenery and models the sprites, for one size of window.
pub fn Picture.new(canvases: Canvases, camera: Camera, pixel_ratio: F64) -> Picture {
  density = camera.zoom() * pixel_ratio
  corner = camera.to_stage(0.0, 0.0)
  size = xy(camera.width, camera.height) / camera.zoom()
  back = prepare(canvases.back, corner, size, density)
  paint_scenery(Clay(back, density, canvases.tile), camera)

  // Sprites get extra pixels, since they're stretched and turned.
  sprites = Sprites(Workbench { tile: canvases.tile, density: density * 1.5 })
  Picture { camera, pixel_ratio, pen: prepare(canvases.front, corner, size, density), sprites }
}

pub fn Picture.fits(self, camera: Camera, pixel_ratio: F64) -> Bool {
  @camera == camera and @pixel_ratio == pixel_ratio
}

pub fn Picture.draw(self, world: World, pointer: Vector?, stunt: Stunt?) {
  (right, top) = (@camera.right(), @camera.top())
  @pen.clear_rect(-right, top, 2.0 * right + 2.0, apron - top + 2.0)
  figure = Figure(world)
  glove = stunt?.glove(world)
  draw_dents(@pen, @sprites, world)
  draw_props(@pen, @sprites, world)
  draw_centipede(@pen, @sprites, figure, world.props(), world.body.facing)
  draw_head(@pen, @sprites, world, figure, if glove is none { pointer } else { glove })
  draw_effects(@pen, @sprites, world, figure)
  if glove is some(place) { placed(@pen, place, 0.0, () => @sprites.glove.stamp(@pen)) }
}
