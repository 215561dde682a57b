// The heavy work, which runs as Wasm.
import ./fruit/melon { Melon, Recipe }
import ./knife { Knife }
import ./paint/outside
import ./paint/slice { Side }

// While things move, a scene is drawn small enough to keep up with them. The view from outside
// also pauses between pictures, which leaves more time for the slice.
pub table Scene | rough: Side | pause: Duration? {
  slice         | 320         | none
  outside       | 112         | 60ms
}

// A melon that stays in the Wasm, so that it needn't be grown again for each picture.
pub unique type Model { melon: Melon }

export fn model_of(recipe: Recipe) -> Model { Model { melon: recipe.grow() } }

// Gives four bytes for each pixel, as a canvas takes them.
export fn draw(scene: Scene, model: Model, knife: Knife, side: Side) -> List<u8> {
  pixels = match scene {
    :slice => slice.picture(model.melon, knife.plane(), side)
    :outside => outside.picture(model.melon, knife.plane(), side)
  }

  var bytes = List<u8>()
  for pixel in pixels { bytes.put_le32(pixel) }
  bytes
}
