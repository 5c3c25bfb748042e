// The boats' cards, which say what each crew needs and how near it is to having that.
import icons { Icon }
import ./charting
import ./rules/boat { Boat }
import ./rules/need { Landing, Need }
import ./scene

pub view Boats() {
  <section class="boats" aria-label="Boats">
    for crew, boat in scene.voyage.level.boats key crew { <Card crew={crew} boat={boat}/> }
  </section>
}

view Card(crew: Int, boat: Boat) {
  is_settled = scene.voyage.homes.get(crew) is some(some(_))
  prospect = scene.prospects.get(crew) else return

  <article class="boat crew-{crew + 1}" class.settled={is_settled}>
    <header>
      <span class="sail">"{crew + 1}"</span>
      <h3>{boat.crew}</h3>
      <span class="state">
        if is_settled { "Settled" } else { "Waiting" }
      </span>
      if scene.mode == :charting {
        <button
          class="small icon"
          aria-label="Edit boat {crew + 1}"
          on.click={charting.edit_boat(boat.anchorage)}
        >
          <Icon name={icons.pencil}/>
        </button>
      }
    </header>
    <ul>
      for i, need in boat.needs key i { <NeedRow need={need} landing={prospect}/> }
    </ul>
  </article>
}

view NeedRow(need: Need, landing: Landing?) {
  coast = scene.voyage.coast
  is_met = landing is some(place) and need.is_met(coast, place)

  <li class.met={is_met}>
    <Icon
      name={if is_met { icons.circle_check } else { icons.circle }}
      role="img"
      aria-label={if is_met { "Met" } else { "Not met" }}
    />
    <span class="need"><strong>"{need.title()}:"</strong>" {need.detail()}"</span>
    if landing is some(place) and need.tally(coast, place) is some(tally) {
      <span class="tally">"has {tally}"</span>
    }
  </li>
}
