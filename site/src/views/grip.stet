import extra/gestures { Motion }
import ../fruit/mold { reach }
import ../fruit/vector { Vector }
import ../state/hand
import ./drawing { place_under }

// A drag across the whole picture swings the knife this far.
const degrees_per_width = 200.0
const mm_per_wheel_pixel = 0.03
const mm_per_pinch = 50.0

// A picture that moves the knife. A drag tilts it, and the wheel, two fingers or a drag with Shift
// push it. A tap is reported in millimeters from the middle, to the right and up.
pub view Grip(children: view(), on.tap: Vector, ...div) {
  var pointers = gestures.Pointers.new()

  <div
    ...
    on.pointerdown={if event.button == 0 { @pointers.press(event) }}
    on.pointermove={if @pointers.move(event) is some(motion) { follow(motion, event) }}
    on.pointerup={if @pointers.lift(event) { on.tap(place_under(event)) }}
    on.pointercancel={@pointers.cancel(event)}
    on.wheel={roll(event)}
  >
    children()
  </div>
}

fn follow(motion: Motion, event: PointerEvent) {
  if motion.pointer_count > 1 or event.shift {
    hand.push_by(mm_per_pinch * max(motion.scale, 0.1).ln() - motion.dy / event.height * reach)
  } else {
    scale = degrees_per_width / event.width
    hand.angle_by(motion.dx * scale, -motion.dy * scale)
  }
}

fn roll(event: PointerEvent) {
  event.prevent_default()
  hand.push_by(wheel_push(event))
}

// A pinch on a trackpad comes as a turn of the wheel too.
fn wheel_push(event: PointerEvent) -> F64 {
  motion = gestures.wheel(event)
  mm_per_pinch * motion.scale.ln() - mm_per_wheel_pixel * motion.dy
}
