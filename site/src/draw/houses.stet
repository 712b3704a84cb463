// The villages' houses, seen from above.
import shading { Quad, Rgba, Vec2, abs, black, direction, noise, sign, smoothstep, srgb, vec2 }
import ../rules/village { Village }

const red_tile = srgb(0xe4572e)
const orange_tile = srgb(0xf79256)
const whitewash = srgb(0xfff6e6)
const wet_timber = srgb(0x27323c)

const half_size = vec2(0.82, 0.56)

// `ridge` is the direction of the roof's ridge.
pub data Roof { place: Vec2, ridge: Vec2, is_ruined: Bool }

pub fn roofs(villages: [Village]) -> List<Roof> {
  villages.flat_map(village => village.lots).filter(lot => lot.house != :unbuilt).map(lot => {
    place = lot.place.to_f32()
    Roof { place, ridge: direction(noise(place * 0.3) * 5), is_ruined: lot.house == :ruined }
  })
}

pub fn Roof.quad(self) -> Quad { Quad.square(@place, 1.6) }

pub fn Roof.color_at(self, place: Vec2) -> Rgba {
  outside = @distance_to(place)

  // All that's left of a drowned house is the outline of its walls.
  if @is_ruined {
    return wet_timber.with_alpha(smoothstep(0.16, 0.06, abs(outside + 0.1)) * 0.8)
  }

  across = @ridge.perpendicular()
  sunlight = 0.8 - sign((place - @place).dot(across)) * across.dot(vec2(0.6, 0.8)) * 0.3
  tiles = red_tile.mix(orange_tile, noise(@place * 3)) * sunlight
  roof = tiles.mix(whitewash, smoothstep(-0.14, -0.06, outside))
  shadow = black.with_alpha(smoothstep(0.15, -0.1, @distance_to(place - vec2(0.24, 0.32))) * 0.6)
  shadow.mix(roof.opaque(), smoothstep(0.05, -0.05, outside))
}

// This is negative under the roof.
fn Roof.distance_to(self, place: Vec2) -> F32 {
  offset = place - @place
  beyond = vec2(offset.dot(@ridge), offset.cross(@ridge)).abs() - half_size
  max(beyond.x, beyond.y)
}
