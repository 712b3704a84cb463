// The color of the water, from the muddy river to the open sea.
import shading { Rgb, Vec2, abs, exp, fract, mix, noise, sin, smoothstep, srgb, vec2 }
import ./fields { Spot }

const deep = srgb(0x0f3f66)
const shallow = srgb(0x2f9fb0)
const shoal = srgb(0xb4dfc6)
const silty = srgb(0x9cc2a4)
const muddy = srgb(0xdcb67c)
const torrent = srgb(0xb4753f)
pub const foam = srgb(0xfdf6e3)

pub fn color(spot: Spot, place: Vec2, time: F32) -> Rgb {
  depth = max(-spot.freeboard, 0)
  clear = deep.mix(shallow, exp(-depth * 0.62)).mix(shoal, exp(-depth * depth * 3.5) * 0.8)

  swirl = carried_noise(place * 0.55, spot.current * 3, time)
  mud = spot.muddiness * (0.85 + swirl * 0.3)
  plume = clear.mix(silty, (1 - exp(-mud * (0.5 + mud * 5 + spot.flow * 7))) * 0.8)

  // A channel is darkest down its middle, where the flow is strongest.
  ripples = carried_noise(place * 2.2, spot.current * 12, time)
  channel = muddy.mix(torrent, smoothstep(0.15, 0.95, spot.flow)) * (0.93 + ripples * 0.14)
  river =
    plume.mix(channel, smoothstep(0.02, 0.24, (mud * 1.1 + spot.flow * 0.5) * spot.flow).powi(2))

  river * (1 + waves(place, depth, time) * (1 - spot.flow))
}

// Noise that drifts with the current. Two copies take turns, so that neither is stretched for long.
fn carried_noise(place: Vec2, current: Vec2, time: F32) -> F32 {
  phase = fract(time * 0.6)
  first = noise(place - current * (phase - 0.5))
  second = noise(place - current * (fract(phase + 0.5) - 0.5) + 17)
  mix(first, second, abs(phase * 2 - 1))
}

// A swell rolls in from the south, and fades in the shallows.
fn waves(place: Vec2, depth: F32, time: F32) -> F32 {
  crest = sin(place.y * 2.1 + place.x * 0.4 + noise(place * 0.16) * 9 + time * 1.3)
  patches = smoothstep(0.35, 0.9, noise(place * vec2(0.3, 0.6) + vec2(0, time * 0.2)))
  smoothstep(0.4, 1, crest) * patches * smoothstep(0.6, 3, depth) * 0.35
}
