import browser
import worker
import ../engine { Scene }
import ../fruit/melon { Recipe }
import ../knife { Knife }
import ../paint/slice { Side }

// A canvas that's drawn roughly as soon as anything moves, and sharply once it has come to rest.
pub view Picture(scene: Scene, recipe: Recipe, knife: Knife, label: Str) {
  task draw_roughly {
    restart on recipe

    model = engine.model_of(recipe)
    loop {
      await next_draw()
      drawn = copy knife
      show(scene, engine.draw(scene, model, drawn, scene.rough), scene.rough)
      await until knife != drawn
    }
  }

  task draw_sharply {
    run while recipe.form.ripeness >= 1.0
    restart on recipe, knife

    await sleep(150ms)
    bytes = await draw_in_worker(scene, recipe, knife) else return
    show(scene, bytes, scene.sharp)
  }

  <canvas id={scene.name} role="img" aria-label={label}></canvas>
}

fn draw_in_worker(scene: Scene, recipe: Recipe, knife: Knife) -> List<u8>? {
  await worker.run(() => engine.draw(scene, engine.model_of(recipe), knife, scene.sharp))
}

fn show(scene: Scene, bytes: [u8], side: Side) {
  canvas = document.get_element_by_id(scene.name)?.as<HTMLCanvasElement>() else return
  pen = canvas.get_context("2d") else return
  if canvas.width != side or canvas.height != side {
    canvas.width = side
    canvas.height = side
  }

  pen.put_image_data(ImageData(Uint8ClampedArray(bytes), side), 0, 0)
}
