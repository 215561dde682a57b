import browser
import worker
import ../engine
import ../fruit/melon { Recipe }
import ../knife { Knife }
import ../paint/slice { Side }

// A canvas that's drawn roughly as soon as anything moves, and sharply once it has come to rest.
pub view Picture(id: Literal, recipe: Recipe, knife: Knife, rough: Side, sharp: Side, label: Str) {
  task draw_roughly {
    restart on recipe

    model = engine.model_of(recipe)
    loop {
      await next_draw()
      drawn = copy knife
      show(id, engine.draw(model, drawn, rough), rough)
      await until knife != drawn
    }
  }

  task draw_sharply {
    restart on recipe, knife

    await sleep(150ms)
    show(id, await draw_in_worker(recipe, knife, sharp) else return, sharp)
  }

  <canvas id={id} role="img" aria-label={label}></canvas>
}

fn draw_in_worker(recipe: Recipe, knife: Knife, side: Side) -> List<u8>? {
  await worker.run(() => engine.draw(engine.model_of(recipe), knife, side))
}

fn show(id: Str, bytes: [u8], side: Side) {
  canvas = document.get_element_by_id(id)?.as<HTMLCanvasElement>() else return
  pen = canvas.get_context("2d") else return
  if canvas.width != side or canvas.height != side {
    canvas.width = side
    canvas.height = side
  }

  pen.put_image_data(ImageData(Uint8ClampedArray(bytes), side), 0, 0)
}
