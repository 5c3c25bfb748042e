// The parts of the page that show only while a sea is being charted.
import icons { Icon }
import ./charting
import ./draft_forms { TitleForm }
import ./rules/draft { Draft, explain_obstacle }
import ./rules/terrain { Terrain }
import ./rules/tool { Tool }
import ./trial

pub view DraftTitle(draft: Draft) {
  var is_renaming = false

  <div class="draft-title">
    <h2>{draft.title}</h2>
    <button class="small" on.click={@is_renaming = true}>
      <Icon name={icons.pencil}/>"Rename"
    </button>
  </div>
  if @is_renaming {
    <TitleForm title={draft.title} on.close={@is_renaming = false}/>
  }
}

// How near the draft is to being finished.
pub view Progress(draft: Draft, on.finish) {
  live obstacle = draft.obstacle()

  <section class="progress" aria-label="Draft">
    <div class="row">
      <button
        disabled={@obstacle is not none}
        on.click={
          trial.begin()
          Window.focus("sea")
        }
      >
        <Icon name={icons.play}/>"Try it"
      </button>
      <button class="primary" disabled={draft.solution.is_empty()} on.click={on.finish()}>
        <Icon name={icons.flag}/>"Finish"
      </button>
    </div>
    <p role="status">
      <strong>{draft.standing()}</strong>
      if @obstacle is some(obstacle) {
        <span>{explain_obstacle(obstacle)}</span>
      } else if draft.solution.is_empty() {
        <span>"Try it, and win, before you finish it."</span>
      }
    </p>
  </section>
}

pub view Palette() {
  live is_wide = charting.brush == :wide

  <ToolButton tool={:shape(:raise)}><Icon name={icons.chevrons_up}/>"Raise"</ToolButton>
  <ToolButton tool={:shape(:lower)}><Icon name={icons.chevrons_down}/>"Lower"</ToolButton>
  <ToolButton tool={:shape(:ground(charting.terrain))}>
    <Icon name={icons.shovel}/>"Ground"
  </ToolButton>
  <ToolButton tool={:boats}><Icon name={icons.sailboat}/>"Boats"</ToolButton>
  <div class="ground-options">
    <div class="terrains" role="group" aria-label="Kind of ground">
      for terrain in Terrain.all {
        <ToolButton tool={:shape(:ground(terrain))}>{terrain.label}</ToolButton>
      }
    </div>
    <button aria-pressed={@is_wide} on.click={charting.toggle_wide()}>
      <Icon name={if @is_wide { icons.square_check } else { icons.square }}/>"Wide"
    </button>
  </div>
}

view ToolButton(tool: Tool, children: view()) {
  <button aria-pressed={charting.tool == tool} on.click={charting.choose(tool)}>children()</button>
}
