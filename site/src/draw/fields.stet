// Blends the honeycomb's cells into smooth textures, so that other shaders can ask about any place.
import gpu
import graphics as g
import shading { Rgba, Vec2, clamp, rgba, round, saturate, transparent, vec2 }
import ../chart { Chart }
import ../rules/grid

const texels_per_cell = 4
const row_spacing = F32(grid.row_spacing)
const extent = vec2(F32(grid.columns), F32(grid.rows) * row_spacing)

pub type Fields { relief: g.Texture, land: g.Texture, water: g.Texture }

// What there is at one place. `freeboard` is in meters, and the rest go up to 1.
pub data Spot {
  freeboard: F32,
  marsh: F32,
  age: F32,
  embankment: F32,
  sandiness: F32,
  current: Vec2,
  muddiness: F32,
  flow: F32,
}

pub fn Fields.new() -> Fields {
  Fields { relief: blank_texture(), land: blank_texture(), water: blank_texture() }
}

fn blank_texture() -> g.Texture {
  g.create_writable_texture(grid.columns * texels_per_cell, grid.rows * texels_per_cell)
}

pub fn Fields.load(self, cells: Chart) {
  freeboards = gpu.Buffer.of(cells.freeboards)
  (lands, waters) = (gpu.Buffer.of(cells.lands), gpu.Buffer.of(cells.waters))
  g.redraw_textures([@relief, @land, @water], transparent, (edit pass) => {
    pass.fill_with_output(:replace, pixel => {
      blend_cells(pixel.uv * extent, freeboards.items(), lands.items(), waters.items())
    })
  })
}

fn blend_cells(place: Vec2, freeboards: [F32], lands: [u32], waters: [u32]) -> g.Output {
  var freeboard: F32 = 0, total: F32 = 0, land = transparent, water = transparent
  for down in -1..=1 {
    row = round(place.y / row_spacing) + F32(down)
    shift = shading.fract(row / 2)
    for across in -1..=1 {
      column = round(place.x - shift) + F32(across)
      away = vec2(column + shift, row * row_spacing) - place
      weight = saturate(1 - away.length_squared() / 1.69).powi(3)
      cell = index_of(column, row)
      freeboard += freeboards[cell] * weight
      land += weighted_by_marsh(Rgba.from_bytes(lands[cell])) * weight
      water += Rgba.from_bytes(waters[cell]) * weight
      total += weight
    }
  }

  g.Output { color: rgba(freeboard / total, 0, 0, 1), second: land / total, third: water / total }
}

fn index_of(column: F32, row: F32) -> grid.Cell {
  index = clamp(row, 0, grid.rows - 1) * grid.columns + clamp(column, 0, grid.columns - 1)
  index.to_int_clamped(0, grid.cell_count - 1)
}

// Open water has no age, and mustn't lend one to the shore beside it.
fn weighted_by_marsh(land: Rgba) -> Rgba { Rgba { ..land, g: land.g * land.r } }

pub fn Fields.at(self, place: Vec2) -> Spot {
  (land, water) = (@land.sample(place / extent), @water.sample(place / extent))
  Spot {
    freeboard: @freeboard(place),
    marsh: land.r,
    age: land.g / max(land.r, 0.01),
    embankment: land.b,
    sandiness: land.a,
    current: chart.current_of(water),
    muddiness: water.b,
    flow: water.a,
  }
}

fn Fields.freeboard(self, place: Vec2) -> F32 { @relief.sample(place / extent).r }

// How many meters the ground rises in one cell, across and down the map.
pub fn Fields.slope(self, place: Vec2) -> Vec2 {
  vec2(
    @freeboard(place + vec2(0.5, 0)) - @freeboard(place - vec2(0.5, 0)),
    @freeboard(place + vec2(0, 0.5)) - @freeboard(place - vec2(0, 0.5)),
  )
}

// This is over 0 on land. Reeds stand up out of the water, so marsh is land even when it's wet.
pub fn Spot.emergence(self) -> F32 { @freeboard + 0.1 + @marsh * 0.62 + @embankment * 0.5 }
