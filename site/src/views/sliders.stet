// The knife's three sliders.
import ../fruit/mold { reach }
import ../state/hand

pub view Sliders() {
  <div class="sliders">
    <Slider
      label="Push"
      amount={hand.held.depth()}
      most={reach}
      unit=" mm"
      on.slide={hand.push_to(value)}
    />
    <Slider label="Turn" amount={hand.held.turn} on.slide={hand.angle_to(value, hand.held.tilt)}/>
    <Slider label="Tilt" amount={hand.held.tilt} on.slide={hand.angle_to(hand.held.turn, value)}/>
  </div>
}

view Slider(label: Str, amount: F64, most: F64 = 180.0, unit: Str = "°", on.slide: F64) {
  live whole = amount.round().to_int_clamped()

  <label>
    <span>{label}</span>
    <input
      type="range"
      aria-label={label}
      min={-most}
      max={most}
      value={@whole}
      on.input={on.slide(F64(value))}
    />
    <span class="reading">"{@whole}{unit}"</span>
  </label>
}
