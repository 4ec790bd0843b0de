// Shows every cord of the supply, whether it's on the tent or coiled in the bag.
import icons { Icon }
import ./camp
import ./cords { supply }
import ./course { tautness_of }
import ./pointer

pub view Bag() {
  <section>
    <h2>"Your {supply} cords"</h2>
    <div class="bag" tabindex="-1">
      for cord in camp.tent.cords.tied {
        <TiedCord id={cord.id} stretch={camp.tent.stretch_of(cord)}/>
      }
      for _ in 0..camp.tent.cords.in_bag { <Coil/> }
    </div>
    <p class="tally">
      <b>"{camp.tent.cords.tied.size} in use"</b>
      " + {camp.tent.cords.in_bag} in the bag"
    </p>
  </section>
}

// This button is how to snip a cord from the keyboard, or one that's hard to pick out of a tangle.
// It has a plain title, since a tooltip would be in the way of the buttons below it.
view TiedCord(id: Int, stretch: F64) {
  live is_tightest = camp.tightest == id
  live pull = if stretch > 0.0 { "Stretched by {stretch.to_fixed(2)} cm" } else { "Slack" }
  live description = if @is_tightest { "{@pull} (the tightest)" } else { @pull }

  <button
    class="plain tied"
    class.tightest={@is_tightest}
    aria-label="Snip cord {id}"
    title={@description}
    on.click={camp.snip(id)}
    on.pointerenter={pointer.aim_at(id)}
    on.pointerleave={pointer.aim_at(none)}
    on.focus={pointer.aim_at(id)}
    on.blur={pointer.aim_at(none)}
  >
    <span class="gauge" style.scale="1 {tautness_of(stretch).round_to(2)}"></span>
    if @is_tightest { <Icon name={icons.zap}/> } else { <Icon name={icons.scissors}/> }
  </button>
}

view Coil() {
  <svg class="coil" viewBox="0 0 24 24" aria-hidden="true">
    <path d="M11 12a1.5 1.5 0 0 1 3 0 3 3 0 0 1-6 0 4.5 4.5 0 0 1 9 0 6 6 0 0 1-12 0 7.5 7.5 0 0 1 15 0v7"/>
  </svg>
}
