// The seas that were finished here or opened from a link: finishing one, their list, and Remove.
import icons { Icon }
import widgets/dialog
import ./charting
import ./links
import ./rules/own_sea { OwnSea }
import ./saves
import ./scene
import ./stars { Stars }

// Moves the draft to the own seas. If they can't be saved, the draft is kept too.
pub fn finish_draft() -> OwnSea? {
  sea = try OwnSea.of(try charting.newest())
  saves.change(it => it.add(sea))
  if not saves.has_failed { charting.discard() }
  sea
}

pub view OwnSeas(just_finished: OwnSea?, on.choose: OwnSea) {
  <section class="own-seas" tabindex="-1">
    <h3>"Own seas"</h3>
    if saves.logbook.own_seas.is_empty() {
      <p>"A sea is listed here once you finish it, or open its link."</p>
    }
    for sea in saves.logbook.own_seas.keys().reversed() key sea {
      <div class="own-sea">
        <div class="levels">
          <button
            class="plain"
            aria-current={scene.waters == :own(sea)}
            autofocus={just_finished == sea}
            on.click={on.choose(sea)}
          >
            <span class="level-title">{sea.draft.title}</span>
            <Stars count={saves.logbook.own_stars(sea)}/>
          </button>
        </div>
        <button class="small" aria-label="Remove {sea.draft.title}" on.click={ask_to_remove(sea)}>
          <Icon name={icons.trash}/>"Remove"
        </button>
        <code class="sea-link" tabindex="0">{links.link_to(sea)}</code>
        <button
          class="small"
          aria-label="Copy the link to {sea.draft.title}"
          on.click={links.copy_link(sea)}
        >
          <Icon name={icons.clipboard_copy}/>"Copy"
        </button>
      </div>
    }
  </section>
}

action ask_to_remove(sea: OwnSea) {
  skip if running

  question = "Remove “{sea.draft.title}”?"
  detail = "Its voyage and its stars go with it."
  if await dialog.confirm(question, detail, accept: "Remove", is_destructive: true) {
    remove_sea(sea)
  }
}

pub fn remove_sea(sea: OwnSea) { saves.change(it => it.remove(sea)) }
