// The part of the grid that the map shows. It leaves out the edges, where water enters and leaves.
import shading { Camera2d, vec2 }

// style.css gives the canvas this shape.
pub const camera = Camera2d { top_left: vec2(1.5, 3.5), size: vec2(156, 111) }
