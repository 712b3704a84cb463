// Puts the map together, from the water up.
import browser
import gpu
import graphics as g
import shading { Rgb, Vec2, black, noise, sin, smoothstep, vec2 }
import ../rules/coast
import ../world { Report }
import ./egrets
import ./fields { Fields }
import ./flecks
import ./framing
import ./houses
import ./land
import ./layer { Layer, Palette }
import ./sea

// All that lives on the GPU. None of it is the world's own state, so it can be made again.
pub type Scene {
  pub readonly fields: Fields,
  foam: gpu.Buffer<flecks.Fleck>,
  flock_center: Vec2,
  time: F32 = 0,
}

pub fn Scene.new() -> Scene {
  Scene { fields: Fields(), foam: flecks.scatter(), flock_center: coast.mouth.to_f32() }
}

pub fn Scene.animate(edit self, report: Report, seconds: F32) {
  // The clock starts over each hour, before an F32 gets too coarse to move smoothly.
  @time = shading.modulo(@time + seconds, 3600)
  @foam.each((_, edit fleck) => fleck.drift(@fields, seconds))
  if report.newest_marsh is some(goal) {
    @flock_center = @flock_center.mix(goal.to_f32(), seconds * 0.06)
  }
}

pub fn Scene.draw(self, canvas: HTMLCanvasElement, report: Report, shown: Layer) {
  palette = Palette.of(shown)
  roofs = gpu.Buffer.of(houses.roofs(report.villages))
  birds = gpu.Buffer.of(egrets.flock(@flock_center, @time))
  g.Frame.new(canvas).render_to_screen(black, (edit pass) => {
    pass.camera = framing.camera
    pass.fill(pixel => terrain(pixel, @fields, palette, @time))
    pass.draw_quads(
      @foam,
      :alpha,
      fleck => fleck.quad(),
      (pixel, fleck) => fleck.color_at(pixel.uv),
    )
    pass.draw_quads(
      roofs,
      :alpha,
      roof => roof.quad(),
      (pixel, roof) => roof.color_at(pixel.position_2d()),
    )
    pass.draw_quads(birds, :alpha, bird => bird.quad(), (pixel, bird) => bird.color_at(pixel.uv))
  })
}

fn terrain(pixel: g.Fragment, bay: Fields, palette: Palette, time: F32) -> Rgb {
  place = pixel.position_2d()
  nudged = roughened(place)
  spot = bay.at(nudged)

  // Marsh that has nearly sunk breaks up into ponds.
  emergence = spot.emergence() - spot.marsh * noise(place.rotate(vec2(0.6, 0.8)) * 1.2) * 0.27
  edge = pixel.width_of(_ => emergence) + 0.0001

  // The sun is in the northwest, so the land casts a thin shadow on the water to its southeast.
  shadow = smoothstep(-0.15, 0.15, bay.at(nudged - vec2(0.25, 0.35)).emergence())
  lapping = smoothstep(-edge * 2, 0, emergence) * (0.25 + 0.1 * sin(time * 2 + place.x))
  water = sea.color(spot, place, time).mix(sea.foam, lapping) * (1 - shadow * 0.45)
  if emergence <= 0 { return water }
  water.mix(land.color(spot, bay.slope(nudged), place, palette), smoothstep(0, edge, emergence))
}

// Looking a little to one side hides the honeycomb, and gives shores a natural edge.
fn roughened(place: Vec2) -> Vec2 {
  place + (vec2(noise(place * 1.1), noise(place * 1.1 + 40)) - 0.5) * 0.55
}
