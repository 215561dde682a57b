import browser
import worker
import ../engine { Scene }
import ../fruit/melon { Recipe }
import ../fruit/mold { Flesh }
import ../knife { Knife }
import ../paint/slice { Side }
import ../state/garden
import ../state/hand

const largest_side = 1600

// The melon that's on the table, as the knife cuts it.
pub view Picture(scene: Scene, label: Str) {
  if garden.is_barren { return }
  <Canvas scene={scene} recipe={garden.recipe} flesh={garden.flesh} knife={hand.cut} label={label}/>
}

// A canvas that's drawn roughly as soon as anything moves, and sharply once it has come to rest.
view Canvas(scene: Scene, recipe: Recipe, flesh: Flesh, knife: Knife, label: Str) {
  var wanted_side: Side? = none

  // When the browser's graphics restart, it gives the canvas back blank.
  var times_wiped = 0

  task draw_roughly {
    restart on recipe, flesh, @times_wiped

    model = engine.model_of(recipe)
    loop {
      await next_draw()
      drawn = copy knife
      show(scene, engine.draw(scene, model, flesh, drawn, scene.rough), scene.rough)
      if scene.pause is some(pause) { await sleep(pause) }
      await until knife != drawn
    }
  }

  task draw_sharply {
    run while recipe.form.ripeness >= 1.0
    restart on recipe, flesh, knife, @wanted_side, @times_wiped

    await sleep(150ms)
    side = @wanted_side else return
    show(scene, await draw_in_worker(scene, recipe, flesh, knife, side), side)
  }

  fn watch(canvas: HTMLCanvasElement) {
    canvas.on_contextrestored(_ => @times_wiped += 1)
    ResizeObserver(_ => @wanted_side = sharp_side(canvas)).observe(canvas)
    if window.visual_viewport is some(viewport) {
      viewport.on_resize(_ => @wanted_side = sharp_side(canvas))
    }

    // A zoom, or a move to another screen, can give the canvas more pixels at the same size.
    loop {
      @wanted_side = sharp_side(canvas)
      _ = await window.match_media("(resolution: {window.device_pixel_ratio}dppx)").next_change()
    }
  }

  <canvas id={scene.name} role="img" aria-label={label} on.mount={await watch(element)}></canvas>
}

// A worker can't start while the network is down, and then the page draws the picture itself.
fn draw_in_worker(
  scene: Scene,
  recipe: Recipe,
  flesh: Flesh,
  knife: Knife,
  side: Side,
) -> List<u8> {
  await worker.run(() => engine.draw(scene, engine.model_of(recipe), flesh, knife, side))
    else engine.draw(scene, engine.model_of(recipe), flesh, knife, side)
}

fn canvas_of(scene: Scene) -> HTMLCanvasElement? {
  document.get_element_by_id(scene.name)?.as<HTMLCanvasElement>()
}

// A few more pixels than a plain screen has are enough to smooth the edges.
fn sharp_side(canvas: HTMLCanvasElement) -> Side? {
  pinch = window.visual_viewport?.scale else 1.0
  wanted = F64(canvas.client_width) * max(window.device_pixel_ratio * pinch, 1.4)
  Side.of(wanted.to_int_clamped(1, largest_side))
}

fn show(scene: Scene, bytes: [u8], side: Side) {
  canvas = canvas_of(scene) else return
  pen = canvas.get_context("2d") else return
  if canvas.width != side or canvas.height != side {
    canvas.width = side
    canvas.height = side
  }

  pen.put_image_data(ImageData(Uint8ClampedArray(bytes), side), 0, 0)
}
