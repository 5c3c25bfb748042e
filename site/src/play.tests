// Undo, redo and saving, by examples and against a model that's only lists of casts.
import test_tabs { BrowserTab }
import ./player {
  banner_text, cast_at, casts_left, choose_level, click, open_game, point_at, saved, stars_of,
  title,
}
import ./rules/campaign { levels }
import ./rules/hex { Tile }
import ./rules/logbook { LevelNumber }

with test_tabs

test "casts can be undone and redone, and so can starting over" {
  tab = open_game()
  expect tab.is_disabled("Undo") and tab.is_disabled("Redo") and tab.is_disabled("Start over")
  point_at(tab, 63, 0)
  click(tab, times: 2)
  tab.click("Undo")
  expect casts_left(tab) == "5 casts left"
  tab.click("Redo")
  tab.click("Start over")
  expect casts_left(tab) == "6 casts left"
  tab.click("Undo")
  expect casts_left(tab) == "4 casts left"
}

test "a reload keeps the level, its casts and their undo" {
  set_time_limit(2m)
  tab = open_game()
  choose_level(tab, "2. The Needle")
  cast_at(tab, levels[1], levels[1].solution[..3])
  tab.click("Undo")
  tab.reload()
  expect (title(tab), casts_left(tab)) == ("2. The Needle", "6 casts left")
  tab.click("Undo")
  tab.click("Undo")
  expect casts_left(tab) == "8 casts left" and tab.is_disabled("Undo")
}

test "a reload keeps a winning cast that was redone, and taking one back keeps its stars" {
  set_time_limit(2m)
  tab = open_game()
  cast_at(tab, levels[0], levels[0].solution)
  tab.click("Undo")
  tab.reload()
  expect (banner_text(tab).size, stars_of(tab, 1)) == (0, 3)
  point_at(tab, 63, 2)
  click(tab)
  tab.click("Undo")
  tab.click("Redo")
  tab.reload()
  expect banner_text(tab) == ["Everyone is ashore", "You took 3 casts, and par is 3."]
}

type Step = cast | undo | redo | start_over | reload | change_level

data Model {
  number: LevelNumber = 1,
  casts: List<Tile> = [],
  // The casts on whichever of the first two levels isn't being played.
  other_casts: List<Tile> = [],
  past: List<List<Tile>> = [],
  future: List<List<Tile>> = [],
}

fn Model.change_to(edit self, take casts: List<Tile>) {
  if casts == @casts { return }
  @past.push(replace(edit @casts, casts))
  @future.clear()
}

// A voyage that's opened can be undone a cast at a time.
fn Model.reopen(edit self) {
  @past = List.filled_by(@casts.size, count => @casts[..count])
  @future.clear()
}

// Makes a move both on the page and in the model.
fn Model.make(edit self, move: Step, tab: BrowserTab) {
  match move {
    :cast => {
      // Each cast is at the next tile along the southern rim, so that their order shows.
      tile = Tile(126 - @casts.size)
      point_at(tab, tile, -3)
      click(tab)
      @change_to(@casts + [tile])
    }
    :undo => {
      tab.press("z")
      if @past.pop() is some(casts) { @future.push(replace(edit @casts, casts)) }
    }
    :redo => {
      tab.press("y")
      if @future.pop() is some(casts) { @past.push(replace(edit @casts, casts)) }
    }
    :start_over => {
      tab.press("r")
      @change_to([])
    }
    :reload => {
      tab.reload()
      @reopen()
    }
    :change_level => {
      self = Model { number: 3 - @number, casts: @other_casts, other_casts: @casts }
      @reopen()
      choose_level(tab, "{@number}. {levels[@number - 1].title}")
    }
  }
}

test "after any two moves, the page and its save have the casts that the model has" {
  set_time_limit(3m)
  first = each(Step.cast, :undo, :redo, :start_over, :reload, :change_level)
  tab = open_game()
  var model = Model {}
  for second in Step.all {
    // The first five moves leave a cast to undo and one to redo.
    for move in [Step.change_level, :start_over, :cast, :cast, :undo, first, second] {
      model.make(move, tab)
      kept = saved(tab)
      expect (kept.waters, kept.casts) == (:charted(model.number), model.casts)
      expect kept.casts_to_resume(:charted(3 - model.number)) == model.other_casts
      expect casts_left(tab)
        == "{levels[model.number - 1].cast_limit - model.casts.size} casts left"
      expect (tab.is_enabled("Undo"), tab.is_enabled("Redo"))
        == (model.past.size > 0, model.future.size > 0)
    }
  }
}
