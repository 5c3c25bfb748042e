// The banner at the end of a voyage. style.css keeps it clear of the islands.
import icons { Icon }
import ./charting
import ./navigation
import ./play
import ./stars { Stars }

pub view Outcome(on.levels) {
  <div class="outcome" role="status">
    match play.stage {
      :fishing => {}
      :won if play.is_trial => <TrialWon/>
      :won => <Won on.levels={on.levels()}/>
      :out_of_casts => <OutOfCasts/>
    }
  </div>
}

view Won(on.levels) {
  level = play.voyage.level
  used = play.voyage.casts.size

  <div class="banner">
    <Stars count={level.stars_for(used)}/>
    <h2>
      if level.is_finale { "Ummock sits down at last" } else { "Everyone is ashore" }
    </h2>
    <p>"You took {used.with_noun("cast", "casts")}, and par is {level.par()}."</p>
    <div class="row">
      <button on.click={play.start_over()}>"Play again"</button>
      <button
        class="primary"
        on.click={
          if play.waters.next() is some(next) { navigation.choose(next) } else { on.levels() }
        }
      >
        "Sail on"<Icon name={icons.arrow_right}/>
      </button>
    </div>
  </div>
}

view TrialWon() {
  <div class="banner">
    <h2>"Everyone is ashore"</h2>
    <p>
      "You took {play.voyage.casts.size.with_noun("cast", "casts")}. "
      if charting.draft is some(draft) { {draft.standing()} }
    </p>
    <div class="row">
      <button on.click={play.start_over()}>"Play again"</button>
      <button class="primary" on.click={navigation.end_trial()}>"To the draft"</button>
    </div>
  </div>
}

view OutOfCasts() {
  waiting = play.voyage.waiting()

  <div class="banner">
    <h2>"Out of casts"</h2>
    <p>"{waiting.with_noun("boat is", "boats are")} still waiting."</p>
    <div class="row">
      <button on.click={play.undo_cast()}>"Take one back"</button>
      <button class="primary" on.click={play.start_over()}>"Try again"</button>
    </div>
  </div>
}
