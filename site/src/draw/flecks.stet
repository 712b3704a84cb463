// Flecks of foam that ride the current, and so show which way each fork sends its water.
import gpu
import shading { Quad, Rgba, Vec2, abs, random, saturate, sin, smoothstep, vec2 }
import ./fields { Fields }
import ./framing { camera }
import ./sea

const count = 14_000
const life_seconds = 3

// `life` counts down from 1, and `seed` changes each time that the fleck starts over.
pub data Fleck { seed: u32, life: F32, place: Vec2, velocity: Vec2 = Vec2.zero() }

pub fn scatter() -> gpu.Buffer<Fleck> {
  gpu.Buffer.filled_by(count, k => Fleck { ..Fleck(u32.wrap(k) *% 2), life: random(-k) })
}

fn Fleck.new(seed: u32) -> Fleck {
  Fleck {
    seed,
    life: 1,
    place: camera.top_left + camera.size * vec2(random(seed), random(seed +% 1)),
  }
}

pub fn Fleck.drift(edit self, bay: Fields, seconds: F32) {
  @life -= seconds / life_seconds
  if @life <= 0 { self = Fleck(@seed +% (2 * count)) }

  spot = bay.at(@place)
  @velocity = if spot.emergence() < 0 { spot.current * 11 } else { Vec2.zero() }
  @place += @velocity * seconds
}

// A faster fleck leaves a longer streak.
pub fn Fleck.quad(self) -> Quad {
  Quad {
    center: @place,
    across: @velocity * 0.17,
    down: @velocity.normalize_or_zero().perpendicular() * 0.17,
  }
}

pub fn Fleck.color_at(self, uv: Vec2) -> Rgba {
  shape = uv.x * saturate(1 - abs(uv.y * 2 - 1))
  sea.foam.with_alpha(shape * sin(@life * 3.14) * smoothstep(1, 5.5, @velocity.length()) * 0.8)
}
