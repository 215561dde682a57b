// The mold's outline as the first cut sees it, with a handle on each hour's spoke. Its units are
// millimeters, but with y pointing down.
import ../fruit/shape {
  Shape, farthest_handle, handle_near, handle_step, hours, nearest_handle, spoke,
}
import ../fruit/vector { Vector }
import ./drawing { handle_place, place_under, points, translation, wall_of, whole_reach }

// A handle can be taken from this far off, which is as far as it can be without meeting the next.
const grab_radius = 20.0

// `offset` keeps a handle that was taken by its edge from jumping to the pointer.
data Drag { pointer: Int, hour: Size, offset: Vector }

pub view Dial(edit shape: Shape) {
  var chosen: Size = 0
  var drag: Drag? = none

  fn take_hold(event: PointerEvent) {
    if event.button != 0 { return }
    for hour in 0..hours {
      offset = handle_place(@shape, hour).minus(place_under(event))
      if offset.length() > grab_radius { continue }
      @drag = Drag { pointer: event.id, hour, offset }
      @chosen = hour
      Window.focus("handle-{hour}")
    }
  }

  fn follow(event: PointerEvent) {
    if @drag is some(held) and held.pointer == event.id {
      (hour, wanted) = (copy held.hour, place_under(event).plus(held.offset))
      @shape.handles[hour] = handle_near(wanted.dot(spoke(F64(hour))))
    }
  }

  fn let_go(event: PointerEvent) {
    if @drag?.pointer == event.id { @drag = none }
  }

  fn nudge(hour: Size, event: KeyEvent) {
    if event.ctrl or event.alt or event.meta { return }
    step = match event.key {
      "ArrowUp" | "ArrowRight" => handle_step
      "ArrowDown" | "ArrowLeft" => -handle_step
      else => return
    }

    event.prevent_default()
    @shape.handles[hour] = handle_near(F64(@shape.handles[hour] + step))
  }

  <svg
    class="dial"
    viewBox={whole_reach}
    role="group"
    aria-label="Outline"
    on.pointerdown={take_hold(event)}
    on.pointermove={follow(event)}
    on.pointerup={let_go(event)}
    on.pointercancel={let_go(event)}
  >
    <polygon class="outline" points={points(wall_of(@shape))}/>
    for hour in 0..hours {
      way = spoke(F64(hour))
      <polyline
        class="spoke"
        points={points([nearest_handle, farthest_handle].map(mm => way.times(F64(mm))))}
      />
      <g
        id="handle-{hour}"
        class="handle"
        class.chosen={hour == @chosen}
        transform={translation(handle_place(@shape, hour))}
        tabindex="0"
        role="slider"
        aria-label={name_of(hour)}
        aria-valuemin={nearest_handle}
        aria-valuemax={farthest_handle}
        aria-valuenow={@shape.handles[hour]}
        aria-valuetext="{@shape.handles[hour]} mm"
        on.focus={@chosen = hour}
        on.keydown={nudge(hour, event)}
      >
        <circle class="grab" r={grab_radius}/>
        <circle class="knob" r="6"/>
      </g>
    }
    <text class="hour" y="-14">{name_of(@chosen)}</text>
    <text class="distance" y="14">"{@shape.handles[@chosen]} mm"</text>
  </svg>
}

fn name_of(hour: Size) -> Text { "{if hour == 0 { hours } else { hour }} o'clock" }
