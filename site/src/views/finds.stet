// What has been found so far.
import icons { Icon }
import ../fruit/plan { lobes }
import ../pins { Find, stretch_count }
import ../state/garden
import ../state/hunt
import ../words { name_of }

pub view Finds() {
  live seed_count = garden.fruit.seeds.all.size

  <section class="finds" aria-label="Finds">
    <Count title="Tunnel" found={hunt.tally.stretches()} total={stretch_count}/>
    <div class="stretches">
      for stretch in 0..stretch_count { <Token find={:stretch(stretch)}>"{stretch + 1}"</Token> }
      <Token find={:grub}><Icon name={icons.worm}/></Token>
    </div>
    <Count title="Chambers" found={hunt.tally.chambers()} total={lobes.size}/>
    <div class="chambers">
      for lobe in 0..lobes.size { <Token find={:chamber(lobe)}>"{lobe + 1}"</Token> }
    </div>
    <Count title="Seeds" found={hunt.tally.seeds()} total={@seed_count}/>
    // Each column of the tray is one of the fruit's rows of seeds.
    <div class="seed-tray">
      for id in 0..@seed_count { <Token find={:seed(id)}/> }
    </div>
    <button disabled={hunt.placed.is_empty() or not garden.is_ripe} on.click={hunt.pull_last_pin()}>
      "Pull out the last pin"
    </button>
  </section>
}

view Count(title: Str, found: Int, total: Int) {
  <h2>{title} " " <span class="count">"{found} of {total}"</span></h2>
}

// A token lights up when its thing is found, and then takes the knife back there.
view Token(find: Find, children: view()) {
  live is_found = hunt.tally.finds.has(find)

  <button
    class="plain token"
    class.found={@is_found}
    aria-label="Go back to {name_of(find)}"
    aria-hidden={not @is_found}
    disabled={not (@is_found and garden.is_ripe)}
    on.click={hunt.revisit(find)}
  >
    children()
  </button>
}
