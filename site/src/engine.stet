// The heavy work, which runs as Wasm.
import ./fruit/melon { Melon, Recipe }
import ./knife { Knife }
import ./paint/slice { Side }

// A melon that stays in the Wasm, so that it needn't be grown again for each picture.
pub unique type Model { melon: Melon }

export fn model_of(recipe: Recipe) -> Model { Model { melon: recipe.grow() } }

// Gives four bytes for each pixel, as a canvas takes them.
export fn draw(model: Model, knife: Knife, side: Side) -> List<u8> {
  pixels = slice.picture(model.melon, knife.plane(), side)

  var bytes = List<u8>()
  for pixel in pixels { bytes.put_le32(pixel) }
  bytes
}
