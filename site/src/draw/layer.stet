// What the ground's color stands for. The map and its legend both take their colors from here.
import shading { Rgb, saturate, srgb }
import ./fields { Spot }

// Each layer's colors, and its marks, are spread evenly along its scale.
pub table Layer | label: Str | title: Str {
  age           | "Age"      | "Years since marsh took root"
  soil          | "Soil"     | "What the river has laid down"
  height        | "Height"   | "Meters above the waterline"
}

pub table marks(layer: Layer) -> List<Text> {
  :age    => ["new", "3", "12", "27", "48", "75"]
  :soil   => ["all mud", "mostly sand"]
  :height => ["−0.5", "0", "+0.5"]
}

pub table hex_colors(layer: Layer) -> [u32; 6] {
  :age    => [0xf2f5a0, 0xb9dc58, 0x4fa548, 0x1d6c4a, 0x574a86, 0x8f5570]
  :soil   => [0x2e2733, 0x493a3e, 0x6e5a48, 0xb3a058, 0xeedb6e, 0xfff7c0]
  :height => [0x701850, 0xc85a96, 0xe8dcd8, 0x9fd07a, 0x4f9f4a, 0x276a38]
}

pub data Palette { layer: Layer, colors: [Rgb; 6] }

pub fn Palette.of(layer: Layer) -> Palette {
  var colors = [shading.black; 6]
  for k, hex in hex_colors(layer) { colors[k] = srgb(hex) }
  Palette { layer, colors }
}

pub fn Palette.color_of(self, spot: Spot) -> Rgb {
  position = match @layer {
    :age => spot.age
    :soil => spot.sandiness / 0.55
    :height => spot.freeboard + 0.5
  }

  var blended = @colors[0]
  for k in 1..6 {
    blended = blended.mix(@colors[k], saturate(position * 5 - F32(k - 1)))
  }

  blended
}
