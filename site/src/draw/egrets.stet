// A flock of egrets, which wheels over the newest marsh and follows the river from lobe to lobe.
import shading { Quad, Rgba, Vec2, abs, black, direction, random, sin, smoothstep, vec2, white }

const flock_size = 11

// A shadow is drawn as another bird, since it has the same shape.
pub data Egret { place: Vec2, heading: Vec2, flap: F32, is_shadow: Bool = false }

// The time alone says where each bird is on its own circle.
pub fn flock(center: Vec2, time: F32) -> List<Egret> {
  birds = List.filled_by(flock_size, k => {
    outward = direction(time * (0.3 + random(k) * 0.06) + random(k + 20) * 2)
    Egret {
      place: center + outward * (5 + random(k + 40) * 7),
      heading: outward.perpendicular(),
      flap: sin(time * 6 + F32(k) * 2),
    }
  })

  birds.map(bird => Egret { ..bird, place: bird.place + vec2(1.1, 1.5), is_shadow: true }) + birds
}

pub fn Egret.quad(self) -> Quad {
  Quad { center: @place, across: @heading, down: @heading.perpendicular() }
}

pub fn Egret.color_at(self, uv: Vec2) -> Rgba {
  (ahead, aside) = (uv.x * 2 - 1, abs(uv.y * 2 - 1))
  along_wing = aside / (0.85 + @flap * 0.15)
  wing_middle = along_wing * (0.45 - along_wing * (0.6 - @flap * 0.2))
  wing = abs(ahead - wing_middle) - 0.2 * (1 - along_wing * along_wing)
  body = vec2(ahead * 0.25, aside).length() - 0.13
  cover = smoothstep(0.05, -0.05, min(wing, body))
  if @is_shadow { black.with_alpha(cover * 0.35) } else { white.with_alpha(cover) }
}
