// The part of the grid that the map shows. It leaves out the edges, where water enters and leaves.
import shading { Camera2d, vec2 }
import vectors
import ../rules/grid { Place }

// style.css gives the canvas this shape.
pub const camera = Camera2d { top_left: vec2(1.5, 3.5), size: vec2(156, 111) }

// `across` and `down` run from 0.0 to 1.0 over the map.
pub fn place_at(across: F64, down: F64) -> Place {
  camera.top_left.to_f64() + camera.size.to_f64() * vectors.vec2(across, down)
}

// How far across and down the map a place is, for markup that's laid over it.
pub fn percent_of(place: Place) -> Place {
  (place - camera.top_left.to_f64()) / camera.size.to_f64() * 100.0
}

pub fn nearest_in_view(place: Place) -> Place {
  place.max(place_at(0.0, 0.0)).min(place_at(1.0, 1.0))
}
