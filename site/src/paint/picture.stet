// Puts the picture together, on two canvases: the scenery behind, and all that moves in front.
import browser
import ../rules/camera { Camera, apron }
import ../rules/figure { Figure }
import ../rules/geometry { Vector, xy }
import ../rules/stunt { Stunt }
import ../rules/world { World }
import ./centipede { draw_centipede }
import ./clay { Clay, grain_tile, is_wiped, prepare }
import ./effects { draw_dents, draw_effects, draw_props }
import ./face { draw_head }
import ./pen { Pen, placed }
import ./sprites { Sprites, Workbench }
import ./scenery { Layer }

pub data Canvases { back: HTMLCanvasElement, front: HTMLCanvasElement, grain: ImageData }

pub type Picture {
  camera: Camera,
  pixel_ratio: F64,
  pen: Pen,
  sprites: Sprites,
  scenery: Clay,
  layers_painted: Int = 0,
  // There's one for every canvas that the picture relies on.
  pens: List<Pen>,
}

// Models the sprites for one size of window, and leaves the scenery still to be painted.
pub fn Picture.new(canvases: Canvases, camera: Camera, pixel_ratio: F64) -> Picture {
  density = camera.zoom() * pixel_ratio
  corner = camera.to_stage(0.0, 0.0)
  size = xy(camera.width, camera.height) / camera.zoom()
  tile = grain_tile(canvases.grain)
  back = prepare(canvases.back, corner, size, density)
  scenery = Clay(back, density, tile)

  // Sprites get extra pixels, since they're stretched and turned.
  var bench = Workbench { tile, density: density * 1.5 }
  sprites = Sprites(edit bench)
  pen = prepare(canvases.front, corner, size, density)
  Picture { camera, pixel_ratio, pen, sprites, scenery, pens: bench.pens + [back, pen] }
}

// Paints the next layer of the scenery, if there's one left.
pub fn Picture.paint_layer(edit self) {
  layer = Layer.all.get(@layers_painted) else return
  layer.paint(@scenery, @camera)
  @layers_painted += 1
}

pub fn Picture.paint_scenery(edit self) {
  for _ in Layer.all { @paint_layer() }
}

pub fn Picture.is_spoiled(self) -> Bool { @pens.any(is_wiped) }

pub fn Picture.fits(self, camera: Camera, pixel_ratio: F64) -> Bool {
  @camera == camera and @pixel_ratio == pixel_ratio
}

pub fn Picture.draw(self, world: World, pointer: Vector?, stunt: Stunt?) {
  (right, top) = (@camera.right(), @camera.top())
  @pen.clear_rect(-right, top, 2.0 * right + 2.0, apron - top + 2.0)
  figure = Figure(world)
  glove = stunt?.glove(world)
  draw_dents(@pen, @sprites, world)
  draw_props(@pen, @sprites, world)
  draw_centipede(@pen, @sprites, figure, world.props(), world.body.facing)
  draw_head(@pen, @sprites, world, figure, if glove is none { pointer } else { glove })
  draw_effects(@pen, @sprites, world, figure)
  if glove is some(place) { placed(@pen, place, 0.0, () => @sprites.glove.stamp(@pen)) }
}
