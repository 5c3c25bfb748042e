import icons { Icon }
import router
import widgets/dialog { ConfirmDialog }
import widgets/toasts { ToastList }
import ./boats { Boats }
import ./charting
import ./charting_panel { DraftTitle, Palette, Progress }
import ./double_click
import ./draft_forms { BoatForm }
import ./help { Help, Slopes }
import ./keys
import ./levels_dialog { LevelsDialog }
import ./links
import ./navigation
import ./outcome { Outcome }
import ./own_seas
import ./play
import ./readout { Readout }
import ./rules/own_sea { OwnSea }
import ./scene
import ./settings
import ./stage { Stage }

// Every handler, now and later, has to ask first.
claim before own_seas.remove_sea(_) { dialog.confirm returned true }

type Sheet = levels(just_finished: OwnSea?) | help

var sheet: Sheet? = none

task follow_links {
  restart on router.fragment()

  if links.follow() { @sheet = none }
}

fn finish() {
  if own_seas.finish_draft() is some(sea) { @sheet = :levels(sea) }
}

view Page() {
  <main class="game light" on.mount={double_click.listen()} on.keydown={keys.press(event)}>
    <Heading/>
    <div class="stage">
      <Stage key={(scene.mode, scene.waters)}/>
      <div class="sky">
        if scene.mode != :charting { <Casts/> }
        <Readout/>
      </div>
    </div>
    if scene.mode != :charting { <Outcome on.levels={@sheet = :levels(none)}/> }
    <div class="log">
      if scene.draft is some(draft) { <Progress draft={draft} on.finish={finish()}/> }
      <Boats/>
      <Slopes/>
    </div>
    <Tools/>
    if @sheet is some(:levels(sea)) {
      <LevelsDialog just_finished={sea} on.close={@sheet = none}/>
    }
    if @sheet == :help { <Help on.close={@sheet = none}/> }
    if scene.draft is some(draft) and charting.open_boat is some(boat) {
      <BoatForm boat={boat} is_new={draft.crew_at(boat.anchorage) is none}/>
    }
    <ConfirmDialog/>
    <ToastList/>
  </main>
}

view Heading() {
  <header class="heading">
    <div class="masthead">
      <h1>"Islands on a Fishing Line"</h1>
      <button class="small" on.click={@sheet = :levels(none)}>
        <Icon name={icons.map}/>"Levels"
      </button>
      <button class="small icon" aria-label="How to play" on.click={@sheet = :help}>
        <Icon name={icons.circle_question_mark}/>
      </button>
    </div>
    if scene.draft is some(draft) {
      <DraftTitle draft={draft}/>
    } else {
      <h2>
        if scene.waters is some(:charted(number)) { "{number}. " }
        {scene.voyage.level.title}
      </h2>
      <p class="story">{scene.voyage.level.story}</p>
    }
  </header>
}

view Casts() {
  live left = scene.voyage.casts_left()

  <div class="casts">
    <p>
      <strong>{@left.with_noun("cast", "casts")}" left"</strong>
      if scene.par == 0 { " · no par yet" } else { " · par {scene.par}" }
    </p>
    <div class="floats" aria-hidden="true">
      for i in 0..scene.voyage.level.cast_limit { <span class.spent={i >= @left}></span> }
    </div>
  </div>
}

view Tools() {
  <div class="tools" class.charting={scene.mode == :charting}>
    if scene.mode == :charting { <Palette/> }
    <button disabled={not scene.can_undo} on.click={scene.undo()}>
      <Icon name={icons.undo_2}/>"Undo"
    </button>
    <button disabled={not scene.can_redo} on.click={scene.redo()}>
      <Icon name={icons.redo_2}/>"Redo"
    </button>
    if scene.mode != :charting {
      <button disabled={scene.voyage.casts.is_empty()} on.click={scene.start_over()}>
        <Icon name={icons.rotate_ccw}/>"Start over"
      </button>
      if scene.mode == :trying {
        <button on.click={navigation.end_trial()}><Icon name={icons.pencil}/>"Edit draft"</button>
      } else {
        <button disabled={scene.stage == :won} on.click={play.ask_for_hint()}>
          <Icon name={icons.lightbulb}/>"Hint"
        </button>
      }
    }
    <button aria-pressed={settings.shows_heights} on.click={settings.toggle_heights()}>
      <Icon name={icons.ruler}/>"Heights"
    </button>
    <button aria-pressed={settings.has_sound} on.click={settings.toggle_sound()}>
      <Icon name={if settings.has_sound { icons.volume_2 } else { icons.volume_x }}/>"Sound"
    </button>
  </div>
}
