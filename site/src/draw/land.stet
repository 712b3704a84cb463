// The color of the land: marsh, embankments, and the hills behind them.
import shading { Rgb, Vec2, abs, clamp, floor, fract, noise, smoothstep, srgb, vec2 }
import ./fields { Spot }
import ./layer { Palette }

const bare_sand = srgb(0xecd9a8)
const rubble = srgb(0x77757c)
const road = srgb(0xd8d4cd)
const meadow = srgb(0xb9b68a)
const hilltop = srgb(0xe6d8b2)
const woods = srgb(0x7d9660)

pub fn color(spot: Spot, slope: Vec2, place: Vec2, palette: Palette) -> Rgb {
  turned = place.rotate(vec2(0.8, 0.6))
  reeds = 0.74 + noise(turned * 3.4) * 0.3 + noise(place * 1.3) * 0.22
  marsh = bare_sand.mix(palette.color_of(spot) * reeds, smoothstep(0.05, 0.4, spot.marsh))
  hilliness = smoothstep(0.7, 1.6, spot.freeboard)
  sunlight = 1 + clamp(slope.dot(vec2(0.6, 0.8)) * 0.3, -0.3, 0.25)
  natural = if hilliness > 0 {
    marsh.mix(hills(spot.freeboard, slope, place), hilliness)
  } else {
    marsh
  }

  natural.mix(embankment(spot, place), smoothstep(0.3, 0.4, spot.embankment)) * sunlight
}

// Rubble on its slopes, and a pale road along its crest.
fn embankment(spot: Spot, place: Vec2) -> Rgb {
  (rubble * (0.7 + noise(place * 4) * 0.6)).mix(road, smoothstep(0.72, 0.85, spot.embankment))
}

// The hills are muted, with a contour every three meters, so that the eye stays on the delta.
fn hills(height: F32, slope: Vec2, place: Vec2) -> Rgb {
  from_contour = abs(fract(height / 3) - 0.5) * 3 / max(slope.length(), 0.05)
  grass = meadow.mix(hilltop, smoothstep(2, 16, height))
    * (1 - smoothstep(0.16, 0.02, from_contour) * 0.18)
  wooded = smoothstep(3, 4, height)
  shaded = grass * (1 - tree_cover(place - vec2(0.15, 0.2)) * wooded * 0.45)
  shaded.mix(woods, tree_cover(place) * wooded)
}

// Two grids of trees at different angles look like a wood, where one would look like an orchard.
fn tree_cover(place: Vec2) -> F32 {
  vigor = noise(place * 0.15)
  max(orchard(place.rotate(vec2(0.6, 0.4)), vigor), orchard(place.rotate(vec2(0.2, 0.55)), vigor))
}

// Each square of the grid may have one round tree, somewhere inside it.
fn orchard(slanted: Vec2, vigor: F32) -> F32 {
  square = slanted.map(floor)
  trunk = square + 0.35 + vec2(noise(square * 7.3), noise(square * 5.1 + 9)) * 0.3
  radius = 0.37 * smoothstep(0.76, 0.88, vigor + noise(square * 3.7) * 0.5)
  smoothstep(radius, radius - 0.1, (slanted - trunk).length())
}
