// What to do next, or how the hunt ended.
import icons { Icon }
import ../pins { Find }
import ../state/garden
import ../state/hunt
import ../words

pub view Guide() {
  <div class="guide" class.won={hunt.is_over} tabindex="-1">
    if hunt.tally.next_on_trail() is some(next) { <Advice next={next}/> } else { <Ending/> }
  </div>
}

view Advice(next: Find) {
  <h2>"Next: {words.name_of(next)}"</h2>
  <p>{words.advice(next)}</p>
  <button disabled={not garden.is_ripe} on.click={hunt.show_the_way()}>
    <Icon name={icons.compass}/>
    "Show me the way"
  </button>
}

view Ending() {
  <svg class="grub" viewBox="0 0 120 44" aria-hidden="true">
    for i in 0..7 {
      <circle cx={14 + 11 * i} cy="28" r={min(7 + 2 * i, 12)} style.animation-delay="{-140 * i}ms"/>
    }
    <circle class="head" cx="96" cy="22" r="14"/>
    <path d="M93 18v2M103 18v2M93 26q5 4 10 0"/>
  </svg>
  <h2>"You tracked down the grub!"</h2>
  <p>
    {words.ending(garden.fruit.tunnel_length(), garden.fruit.seeds.all.size - hunt.tally.seeds())}
  </p>
}
