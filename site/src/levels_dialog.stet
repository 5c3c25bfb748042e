// The dialog in which a level is chosen.
import icons { Icon }
import widgets/dialog { Dialog }
import ./charting
import ./navigation
import ./own_seas { OwnSeas }
import ./play
import ./rules/campaign { levels }
import ./rules/draft { Draft }
import ./rules/logbook { Waters }
import ./rules/own_sea { OwnSea }
import ./rules/uncharted { sea_count }
import ./saves
import ./scene
import ./stars { Stars }

pub view LevelsDialog(just_finished: OwnSea?, on.close) {
  fn choose(waters: Waters) {
    navigation.choose(waters)
    on.close()
  }

  <Dialog class="leaflet light" aria-label="Levels" on.close={on.close()}>
    <header>
      <h2>"Where to fish"</h2>
      <button class="ghost icon" aria-label="Close" on.click={on.close()}>
        <Icon name={icons.x}/>
      </button>
    </header>
    <div class="levels">
      for i, level in levels key i {
        <button
          class="plain"
          aria-current={scene.waters == :charted(i + 1)}
          on.click={choose(:charted(i + 1))}
        >
          <span class="level-title">"{i + 1}. {level.title}"</span>
          <Stars count={saves.logbook.stars(i + 1)}/>
        </button>
      }
      for sea in saves.logbook.unfinished_seas() {
        <button
          class="plain"
          aria-current={scene.waters == :uncharted(sea)}
          on.click={choose(:uncharted(sea))}
        >
          <span class="level-title">"Uncharted Sea {sea}"</span>
          <span class="state">"Unfinished"</span>
        </button>
      }
      <button class="plain uncharted" on.click={choose(:uncharted(1 + Random.below(sea_count)))}>
        <span class="level-title">"Uncharted waters"</span>
        <span>"One of {sea_count} more seas, at random"</span>
      </button>
    </div>
    <ChartASea
      on.open={
        navigation.end_trial()
        on.close()
      }
    />
    <OwnSeas just_finished={just_finished} on.choose={choose(:own(value))}/>
  </Dialog>
}

view ChartASea(on.open) {
  live current = play.voyage.level

  action begin(fresh: Draft) {
    skip if running

    if charting.draft is some(draft) {
      detail = "There's only one draft, so “{draft.title}” would be lost."
      if not await dialog.confirm(
        "Replace your draft?",
        detail,
        accept: "Replace",
        is_destructive: true,
      ) {
        return
      }
    }

    charting.begin(fresh)
    await on.open()
  }

  <section class="chart-a-sea">
    <h3>"Chart a sea"</h3>
    <div class="row">
      if charting.draft is some(draft) {
        <button
          class="primary"
          on.click={
            charting.open()
            on.open()
          }
        >
          "Go on with “{draft.title}”"
        </button>
      }
      <button on.click={begin(Draft.blank())}>"Begin blank"</button>
      <button on.click={begin(Draft.copy_of(@current))}>"Begin from “{@current.title}”"</button>
    </div>
  </section>
}
