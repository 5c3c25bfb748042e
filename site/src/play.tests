// Undo, redo and saving, against a model that's only lists of casts.
import test_tabs { BrowserTab }
import ./player { casts_left, choose_level, click, open_game, point_at, saved }
import ./rules/campaign { levels }
import ./rules/logbook { LevelNumber }

with test_tabs

type Move = cast | undo | redo | start_over | reload | change_level

data Model {
  number: LevelNumber = 1,
  casts: List<Tile> = [],
  // The casts on whichever of the first two levels isn't being played.
  other_casts: List<Tile> = [],
  past: List<List<Tile>> = [],
  future: List<List<Tile>> = [],
}

fn Model.change_to(edit self, take casts: List<Tile>) {
  if casts == @casts { return }
  @past.push(replace(edit @casts, casts))
  @future.clear()
}

// A voyage that's opened can be undone a cast at a time.
fn Model.reopen(edit self) {
  @past = List.filled_by(@casts.size, count => @casts[..count])
  @future.clear()
}

// Makes a move both on the page and in the model.
fn Model.make(edit self, move: Move, tab: BrowserTab) {
  match move {
    :cast => {
      // Each cast is at the next tile along the southern rim, so that their order shows.
      tile = Tile(126 - @casts.size)
      point_at(tab, tile, -3)
      click(tab)
      @change_to(@casts + [tile])
    }
    :undo => {
      tab.press("z")
      if @past.pop() is some(casts) { @future.push(replace(edit @casts, casts)) }
    }
    :redo => {
      tab.press("y")
      if @future.pop() is some(casts) { @past.push(replace(edit @casts, casts)) }
    }
    :start_over => {
      tab.press("r")
      @change_to([])
    }
    :reload => {
      tab.reload()
      @reopen()
    }
    :change_level => {
      self = Model { number: 3 - @number, casts: @other_casts, other_casts: @casts }
      @reopen()
      choose_level(tab, "{@number}. {levels[@number - 1].title}")
    }
  }
}

test "after any two moves, the page and its save have the casts that the model has" {
  set_time_limit(3m)
  first = each(Move.cast, :undo, :redo, :start_over, :reload, :change_level)
  tab = open_game()
  var model = Model {}
  for second in Move.all {
    // The first five moves leave a cast to undo and one to redo.
    for move in [Move.change_level, :start_over, :cast, :cast, :undo, first, second] {
      model.make(move, tab)
      kept = saved(tab)
      expect (kept.waters, kept.casts) == (:charted(model.number), model.casts)
      expect kept.casts_to_resume(:charted(3 - model.number)) == model.other_casts
      expect casts_left(tab)
        == "{levels[model.number - 1].cast_limit - model.casts.size} casts left"
      expect (tab.is_enabled("Undo"), tab.is_enabled("Redo"))
        == (model.past.size > 0, model.future.size > 0)
    }
  }
}
