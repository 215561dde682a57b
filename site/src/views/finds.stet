// What has been found so far.
import ../fruit/plan { lobes }
import ../pins { Find, stretch_count }
import ../state/garden
import ../state/hunt

pub view Finds() {
  <section class="finds" aria-label="Finds">
    <Count title="Tunnel" found={hunt.tally.stretches()} total={stretch_count}/>
    <Count title="Chambers" found={hunt.tally.chambers()} total={lobes.size}/>
    <Count title="Seeds" found={hunt.tally.seeds()} total={garden.fruit.seeds.all.size}/>
    <button disabled={hunt.placed.is_empty() or not garden.is_ripe} on.click={hunt.pull_last_pin()}>
      "Pull out the last pin"
    </button>
  </section>
}

view Count(title: Str, found: Int, total: Int) {
  <h2>{title} " " <span class="count">"{found} of {total}"</span></h2>
}
