// Draws the forest, from the soil upward.
import browser
import gpu
import graphics { Frame, RenderPass }
import shading { Quad, black }
import ../life/floor
import ../life/forest { Forest }
import ./air
import ./camera { Camera }
import ./dragonflies
import ./foam
import ./frogs
import ./glows { Glow }
import ./ground { Leaf }
import ./larvae
import ./parasols
import ./plants { Frond, Mushroom }
import ./rings
import ./sky { Sky }
import ./tadpoles
import ./water { Pool }

// What never changes is made once, and stays on the GPU.
pub type Scene {
  litter: gpu.Buffer<Leaf>,
  ferns: gpu.Buffer<Frond>,
  mushrooms: gpu.Buffer<Mushroom>,
}

pub fn Scene.new(forest: Forest) -> Scene {
  // It's made again when a lost GPU comes back, so digging and filling mustn't move the plants.
  first_puddles = forest.puddles[..floor.starting_puddles]
  Scene {
    litter: gpu.Buffer.of(ground.litter()),
    ferns: gpu.Buffer.of(plants.ferns(first_puddles)),
    mushrooms: gpu.Buffer.of(plants.mushrooms(first_puddles)),
  }
}

// `ticks` is the forest's time, with the fraction of a tick that has passed since its last step.
pub fn Scene.draw(
  self,
  canvas: HTMLCanvasElement,
  forest: Forest,
  ticks: F64,
  camera: Camera,
  overlay: [Glow],
) {
  frame = Frame(canvas)
  view = camera.view()
  sky = Sky(ticks, forest.weather, view, view.size.y / F32(frame.height))
  frame.render_to_screen(black, (edit pass) => {
    pass.camera = view
    @draw_ground(edit pass, sky)
    draw_puddles(edit pass, forest, sky)
    draw_larvae(edit pass, forest, ticks, sky)
    draw_young(edit pass, forest, ticks, sky)
    draw_parasols(edit pass, forest, sky)
    draw_glows(edit pass, overlay, sky)
    draw_frogs(edit pass, forest, ticks, sky)
    draw_dragonflies(edit pass, forest, ticks, sky)
    draw_air(edit pass, sky)
  })
}

fn Scene.draw_ground(self, edit pass: RenderPass, sky: Sky) {
  pass.fill(pixel => sky.tone(ground.soil_color(pixel.position_2d())))
  pass.draw_quads(@litter, :alpha, leaf => leaf.quad(), (pixel, leaf) => leaf.color_at(pixel, sky))
  pass.draw_quads(
    @ferns,
    :alpha,
    frond => frond.quad(sky),
    (pixel, frond) => frond.color_at(pixel, sky),
  )
  pass.fill_with_alpha(
    :multiply,
    pixel => (sky.light_on_ground(pixel.position_2d()) * ground.vignette(pixel.uv)).opaque(),
  )

  // Mushrooms have their own light, so they come after the shadows of the trees.
  pass.draw_quads(
    @mushrooms,
    :add,
    cap => cap.glow(sky).quad(sky),
    (pixel, cap) => cap.glow(sky).color_at(pixel, sky),
  )
  pass.draw_quads(
    @mushrooms,
    :alpha,
    cap => Quad.square(cap.at, cap.radius + 1.5),
    (pixel, cap) => cap.color_at(pixel, sky),
  )
}

fn draw_puddles(edit pass: RenderPass, forest: Forest, sky: Sky) {
  pools = gpu.Buffer.of(forest.puddles.filter(puddle => not puddle.is_filled).map(Pool.of))
  pass.draw_quads(pools, :alpha, pool => pool.quad(), (pixel, pool) => pool.color_at(pixel, sky))
  arcs = gpu.Buffer.of(rings.arcs(forest))
  pass.draw_quads(arcs, :alpha, arc => arc.quad(), (pixel, arc) => arc.color_at(pixel, sky))
}

fn draw_larvae(edit pass: RenderPass, forest: Forest, ticks: F64, sky: Sky) {
  strikes =
    forest.nursery.passings.filter_map(passing => larvae.strike(forest, passing, ticks, sky.time))
  draw_glows(edit pass, strikes, sky)
  poses = gpu.Buffer.of(larvae.poses(forest, sky.time))
  pass.draw_quads(
    poses,
    :alpha,
    pose => pose.quad(1.8, 1.3),
    (pixel, pose) => larvae.color_at(pose, pixel, sky),
  )
}

fn draw_young(edit pass: RenderPass, forest: Forest, ticks: F64, sky: Sky) {
  shoals = gpu.Buffer.of(tadpoles.shoals(forest, ticks))
  pass.draw_quads(
    shoals,
    :alpha,
    one => one.quad(sky.time),
    (pixel, one) => one.color_at(pixel, sky),
  )
  nests = gpu.Buffer.of(foam.nests(forest, ticks))
  pass.draw_quads(nests, :alpha, nest => nest.quad(), (pixel, nest) => nest.color_at(pixel, sky))
}

fn draw_parasols(edit pass: RenderPass, forest: Forest, sky: Sky) {
  shaded = forest.puddles.filter(puddle => puddle.is_shaded)
  poses = gpu.Buffer.of(shaded.map(puddle => parasols.pose_over(puddle, sky.time)))
  pass.draw_quads(
    poses,
    :alpha,
    pose => pose.quad(2.2, 1.9),
    (pixel, pose) => parasols.color_at(pose, pixel, sky),
  )
}

fn draw_frogs(edit pass: RenderPass, forest: Forest, ticks: F64, sky: Sky) {
  mothers = frogs.mothers(forest, ticks)
  draw_glows(edit pass, mothers.map(mother => mother.halo()), sky)
  figures = gpu.Buffer.of(frogs.froglets(forest, ticks) + mothers)
  pass.draw_quads(figures, :alpha, frog => frog.quad(), (pixel, frog) => frog.color_at(pixel, sky))
}

fn draw_dragonflies(edit pass: RenderPass, forest: Forest, ticks: F64, sky: Sky) {
  poses = gpu.Buffer.of(forest.dragonflies.map(fly => dragonflies.pose_of(fly, ticks)))
  pass.draw_quads(
    poses,
    :alpha,
    pose => pose.quad(2.6, 2.4),
    (pixel, pose) => dragonflies.color_at(pose, pixel, sky),
  )
}

fn draw_air(edit pass: RenderPass, sky: Sky) {
  draw_glows(edit pass, air.fireflies(sky), sky)
  drops = gpu.Buffer.of(air.rain(sky))
  pass.draw_quads(drops, :add, drop => drop.quad(sky), (pixel, drop) => drop.color_at(pixel))
}

fn draw_glows(edit pass: RenderPass, lights: [Glow], sky: Sky) {
  items = gpu.Buffer.of(lights)
  pass.draw_quads(items, :add, glow => glow.quad(sky), (pixel, glow) => glow.color_at(pixel, sky))
}
