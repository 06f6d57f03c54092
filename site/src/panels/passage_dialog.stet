// Where the keeper builds, opens, shuts or pumps the passage at a barrier.
import widgets/dialog
import ../art/creatures { FishIcon }
import ../game
import ../rules/fish { Kind }
import ../rules/river { Order }
import ../rules/travels
import ../rules/valley { Barrier }

pub view PassageDialog(barrier: Barrier, on.close) {
  live flow = game.river.flow_at(barrier)
  live is_built = game.river.passages.built.has(barrier)
  live grants = game.river.grants.in_hand()
  live is_retired = game.river.is_over()
  live kinds = Kind.all.filter(kind => travels.barriers_met(kind).has(barrier))
  live lower = @kinds
    .flat_map(kind => travels.in_the_way(kind, barrier.above, game.river.waters().open))
    .first_where(other => other != barrier)
  cost = barrier.cost.with_noun("grant", "grants")

  fn decide(order: Order) {
    game.give(order)
    on.close()
  }

  <dialog.Dialog aria-label={barrier.title} on.close={on.close()}>
    <h2>{barrier.title}</h2>
    <p>
      if @lower is some(lower) and game.river.flow_at(lower) == :dry {
        "These fish can’t get this far until the passage at {lower.title} is pumped."
      } else if @lower is some(lower) {
        "These fish can’t get this far until there’s an open passage at {lower.title}."
      } else if @flow == :dry {
        "The {barrier.passage} is dry, so these fish have to wait below."
      } else if @flow != :shut {
        "The {barrier.passage} is open, so these fish swim on into {barrier.above.title}."
      } else {
        "These fish would swim on into {barrier.above.title}, but have to wait below."
      }
    </p>
    <ul class="waiting">
      for kind in @kinds {
        <li><FishIcon kind={kind}/>{kind.title}</li>
      }
    </ul>
    if not @is_retired and not @is_built {
      <p class="price">
        "A {barrier.passage} costs {cost}, and you have {@grants}. "
        "You get one each year, and another for each new bed."
      </p>
    }
    if game.river.is_pumped(barrier) {
      <p class="drought">"Its pump is paid for until the year ends."</p>
    } else if game.river.needs_pump(barrier) {
      <p class="drought">
        "In this year’s drought, an open passage only works if it’s pumped. "
        "That costs 1 grant, and you have {@grants}."
      </p>
    }
    <footer>
      <button on.click={on.close()}>"Leave it"</button>
      if not @is_retired {
        if @flow != :shut {
          <button class.primary={@flow != :dry} on.click={decide(:shut(barrier))}>
            "Shut the passage"
          </button>
          if @flow == :dry {
            <button
              class="primary"
              disabled={not game.river.can_pump(barrier)}
              on.click={decide(:pump(barrier))}
            >
              "Pump it for 1 grant"
            </button>
          }
        } else {
          <button
            class="primary"
            disabled={not game.river.can_open(barrier)}
            on.click={decide(:open(barrier))}
          >
            if @is_built { "Open the passage" } else { "Build it for {cost}" }
          </button>
        }
      }
    </footer>
  </dialog.Dialog>
}
