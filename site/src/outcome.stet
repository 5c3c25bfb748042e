// The banner at the end of a voyage. style.css keeps it clear of the islands.
import icons { Icon }
import ./charting
import ./navigation
import ./scene
import ./stars { Stars }

pub view Outcome(on.levels) {
  <div class="outcome" role="status">
    match scene.stage {
      :fishing => {}
      :won => <Won on.levels={on.levels()}/>
      :out_of_casts => <OutOfCasts/>
    }
  </div>
}

// A level's win earns stars and leads on, and a try's sets the draft's par and leads back to it.
view Won(on.levels) {
  level = scene.voyage.level
  used = scene.voyage.casts.size
  took = "You took {used.with_noun("cast", "casts")}"

  <div class="banner">
    if scene.mode == :playing { <Stars count={level.stars_for(used)}/> }
    <h2>
      if level.is_finale { "Ummock sits down at last" } else { "Everyone is ashore" }
    </h2>
    if scene.mode == :playing {
      <p>"{took}, and par is {level.par()}."</p>
    } else {
      <p>"{took}. {charting.draft?.standing() else ""}"</p>
    }
    <div class="row">
      <button on.click={scene.start_over()}>"Play again"</button>
      if scene.waters is some(waters) {
        <button
          class="primary"
          on.click={if waters.next() is some(next) { navigation.choose(next) } else { on.levels() }}
        >
          "Sail on"<Icon name={icons.arrow_right}/>
        </button>
      } else {
        <button class="primary" on.click={navigation.end_trial()}>"To the draft"</button>
      }
    </div>
  </div>
}

view OutOfCasts() {
  waiting = scene.voyage.waiting()

  <div class="banner">
    <h2>"Out of casts"</h2>
    <p>"{waiting.with_noun("boat is", "boats are")} still waiting."</p>
    <div class="row">
      <button on.click={scene.undo()}>"Take one back"</button>
      <button class="primary" on.click={scene.start_over()}>"Try again"</button>
    </div>
  </div>
}
