// The heavy work, which runs as Wasm.
import ./fruit/melon { Melon, Recipe }
import ./fruit/mold { Flesh }
import ./knife { Knife }
import ./paint/inside { color_at }
import ./paint/outside
import ./paint/slice { Side, spot_under }

// While things move, a scene is drawn small enough to keep up with them. The view from outside
// also pauses between pictures, which leaves more time for the slice.
pub table Scene | rough: Side | pause: Duration? {
  slice         | 320         | none
  outside       | 112         | 60ms
}

// A melon that stays in the Wasm, so that it needn't be grown again for each picture.
pub unique type Model { melon: Melon }

export fn model_of(recipe: Recipe) -> Model {
  claim recipe.grow() returns grown and identical(result.melon, grown)

  Model { melon: recipe.grow() catch _ { panic("the page draws only a melon that it has grown") } }
}

// Gives four bytes for each pixel, as a canvas takes them.
export fn draw(scene: Scene, model: Model, flesh: Flesh, knife: Knife, side: Side) -> List<u8> {
  claim result.size == 4 * side * side
  claim if scene == :slice {
    every i in 0..side * side {
      result.le32(4 * i) == color_at(model.melon, flesh, spot_under(knife.plane(), side, i)).pixel()
    }
  }

  claim if scene == :outside
      and outside.picture(model.melon, flesh, knife.plane(), side) returns seen {
    every i in 0..side * side { result.le32(4 * i) == seen[i] }
  }

  pixels = match scene {
    :slice => slice.picture(model.melon, flesh, knife.plane(), side)
    :outside => outside.picture(model.melon, flesh, knife.plane(), side)
  }

  to_bytes(pixels)
}

fn to_bytes(pixels: [u32]) -> List<u8> {
  claim result.size == 4 * pixels.size
  claim every i in 0..pixels.size { result.le32(4 * i) == pixels[i] }

  var bytes = List<u8>()
  for pixel in pixels { bytes.put_le32(pixel) }
  bytes
}
