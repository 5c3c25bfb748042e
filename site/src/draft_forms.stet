// The dialogs in which a draft's title and its boats are filled in.
import widgets/dialog { Dialog }
import ./charting
import ./rules/boat { Boat }
import ./rules/fleet { Name, NeedKind, explain_flaw, flaw_in, make_need, most_needs, parts_of }
import ./rules/need { Need }

pub view TitleForm(title: Text, on.close) {
  var typed = title

  fn save() {
    charting.rename(Name.of(@typed) else return)
    on.close()
  }

  <Dialog class="leaflet form light" aria-label="Rename the sea" on.close={on.close()}>
    <form on.submit={save()}>
      <label>"Title" <input dir="auto" value={edit @typed}/></label>
      <p class="danger" role="status">
        if Name.of(@typed) is none { "A title has 1 to 30 characters." }
      </p>
      <footer>
        <button type="button" on.click={on.close()}>"Cancel"</button>
        <button class="primary" disabled={Name.of(@typed) is none}>"Save"</button>
      </footer>
    </form>
  </Dialog>
}

// One of a boat's needs, as far as it's been filled in.
data Wish { kind: NeedKind? = none, number: Int? = 1 }

fn Wish.new(need: Need?) -> Wish {
  (kind, number) = parts_of(need else return Wish {})
  Wish { kind, number: number else 1 }
}

// A number that's left blank counts as 0, which no need can have.
fn Wish.need(self) -> Need? { make_need(try @kind, @number else 0) }

pub view BoatForm(boat: Boat, is_new: Bool) {
  var crew = boat.crew
  var wishes = List.filled_by(most_needs, i => Wish(boat.needs.get(i)))
  live filled = Boat { ..boat, crew: @crew, needs: @wishes.filter_map(wish => wish.need()) }
  live flaw = flaw_in(@filled)
  title = if is_new { "A new boat" } else { "Edit the boat" }

  <Dialog class="leaflet form light" aria-label={title} on.close={charting.close_boat()}>
    <form on.submit={charting.put_boat(@filled)}>
      <h2>{title}</h2>
      <label>"Crew's name" <input dir="auto" value={edit @crew}/></label>
      for i in 0..most_needs { <WishRow place={i + 1} wish={edit @wishes[i]}/> }
      <p class="danger" role="status">
        if @flaw is some(flaw) { {explain_flaw(flaw)} }
      </p>
      <footer>
        if not is_new {
          <button type="button" on.click={charting.remove_boat(boat.anchorage)}>
            "Remove boat"
          </button>
        }
        <button type="button" on.click={charting.close_boat()}>"Cancel"</button>
        <button class="primary" disabled={@flaw is not none}>"Save"</button>
      </footer>
    </form>
  </Dialog>
}

view WishRow(place: Int, edit wish: Wish) {
  <div class="wish">
    <select aria-label="Need {place}" value={edit @wish.kind}>
      <option value="">"No need"</option>
      for kind in NeedKind.all {
        <option value={kind.name}>{make_need(kind, 1).title()}</option>
      }
    </select>
    if @wish.kind?.most is not none {
      <input aria-label="Number for need {place}" inputmode="numeric" value={edit @wish.number}/>
    }
    if @wish.need() is some(need) { <small>{need.detail()}</small> }
  </div>
}
