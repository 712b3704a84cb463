// Puts the map together, from the water up.
import browser
import gpu
import graphics as g
import shading { Rgb, Vec2, black, noise, sin, smoothstep, vec2 }
import ../rules/village { Village }
import ./fields { Fields }
import ./framing
import ./houses
import ./land
import ./layer { Layer, Palette }
import ./sea

// All that lives on the GPU. None of it is the world's own state, so it can be made again.
pub type Scene { pub readonly fields: Fields, time: F32 = 0 }

pub fn Scene.new() -> Scene { Scene { fields: Fields() } }

// The clock starts over now and then, before an F32 gets too coarse to move smoothly.
pub fn Scene.animate(edit self, seconds: F32) { @time = shading.modulo(@time + seconds, 600) }

pub fn Scene.draw(self, canvas: HTMLCanvasElement, villages: [Village], shown: Layer) {
  palette = Palette.of(shown)
  frame = g.Frame.new(canvas)
  frame.render_to_screen(black, (edit pass) => {
    pass.camera = framing.camera
    pass.fill(pixel => terrain(pixel, @fields, palette, @time))
    pass.draw_quads(
      gpu.Buffer.of(houses.roofs(villages)),
      :alpha,
      roof => roof.quad(),
      (pixel, roof) => roof.color_at(pixel.position_2d()),
    )
  })
}

fn terrain(pixel: g.Fragment, bay: Fields, palette: Palette, time: F32) -> Rgb {
  place = pixel.position_2d()
  nudged = roughened(place)
  spot = bay.at(nudged)

  // Marsh that has nearly sunk breaks up into ponds.
  emergence = spot.emergence() - spot.marsh * noise(place.rotate(vec2(0.6, 0.8)) * 1.2) * 0.27
  edge = pixel.width_of(_ => emergence) + 0.0001

  // The sun is in the northwest, so the land casts a thin shadow on the water to its southeast.
  shadow = smoothstep(-0.15, 0.15, bay.at(nudged - vec2(0.25, 0.35)).emergence())
  lapping = smoothstep(-edge * 2, 0, emergence) * (0.25 + 0.1 * sin(time * 2 + place.x))
  water = sea.color(spot, place, time).mix(sea.foam, lapping) * (1 - shadow * 0.45)
  if emergence <= 0 { return water }
  water.mix(land.color(spot, bay.slope(nudged), place, palette), smoothstep(0, edge, emergence))
}

// Looking a little to one side hides the honeycomb, and gives shores a natural edge.
fn roughened(place: Vec2) -> Vec2 {
  place + (vec2(noise(place * 1.1), noise(place * 1.1 + 40)) - 0.5) * 0.55
}
