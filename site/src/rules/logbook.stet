// What the browser remembers of the game: the level that was played last, the unfinished voyages,
// the best results and the own seas.
import json { Json }
import ./campaign { levels }
import ./hex { Tile }
import ./own_sea { OwnSea }
import ./uncharted { SeaNumber, sea_count, uncharted_level }
import ./voyage { Level, Voyage }

pub type LevelNumber = Int where 1 <= it <= 10

// Names a level. An own sea has no name but all that it holds, so two that are alike are one.
pub type Waters = charted(number: LevelNumber) | uncharted(sea: SeaNumber) | own(sea: OwnSea)
Waters is Json

pub fn Waters.level(self) -> Level {
  match self {
    :charted(number) => levels[number - 1]
    :uncharted(sea) => uncharted_level(sea)
    :own(sea) => sea.level()
  }
}

pub fn Waters.next(self) -> Waters? {
  match self {
    :charted(number) => if number < levels.size { :charted(number + 1) } else { :uncharted(1) }
    :uncharted(sea) => :uncharted(SeaNumber.of(sea + 1) else 1)
    :own(_) => none
  }
}

// `best` is the fewest casts that an own sea has been won in.
pub data Listing { best: Int? = none }

// A voyage is saved as its casts, and not its heights, so it can't hold a seabed that breaks the
// rules.
pub data Logbook {
  // The voyage that was played last, which is where the page opens.
  waters: Waters = :charted(1),
  casts: List<Tile> = [],
  is_won: Bool = false,
  // The casts of the voyages that were left unfinished on other levels.
  set_aside: Map<Waters, List<Tile>> = Map(),
  // The fewest casts that each level has been won in, by its number.
  best: Map<Int, Int> = Map(),
  // The seas that were finished here or opened from a link, with the oldest first.
  own_seas: Map<OwnSea, Listing> = Map(),
}

Logbook is Json

// The casts that a level picks up from, when the player comes back to it.
pub fn Logbook.casts_to_resume(self, waters: Waters) -> List<Tile> {
  if waters != @waters { return @set_aside.get(waters) else [] }
  if @is_won { [] } else { @casts }
}

pub fn Logbook.unfinished_seas(self) -> List<SeaNumber> {
  seas = List.filled_by(sea_count, index => SeaNumber(index + 1))
  seas.filter(sea => not @casts_to_resume(:uncharted(sea)).is_empty())
}

pub fn Logbook.record(edit self, waters: Waters, casts: [Tile], is_won: Bool) {
  // A result is never lost, or replaced by a worse one.
  claim every number, before in old @best { @best.get(number) is some(after) and after <= before }

  // Only a win on a charted level counts, and only for that level.
  claim every number: Int {
    if is_won and waters is :charted(won) and won == number {
      @best.get(number) is some(best)
        and best <= casts.size
        and (best == casts.size or best == (old @best).get(number))
    } else {
      @best.get(number) == (old @best).get(number)
    }
  }

  // The same goes for an own sea, and none is listed or dropped.
  claim every sea: OwnSea {
    if is_won and waters == :own(sea) and (old @own_seas).get(sea) is some(before) {
      @own_seas.get(sea) is some(after)
        and after.best == min(casts.size, before.best else casts.size)
    } else {
      @own_seas.get(sea) == (old @own_seas).get(sea)
    }
  }

  claim @waters == waters and @casts == casts

  // A voyage is kept until it's won, whatever is played on other levels.
  claim if is_won { @casts_to_resume(waters).is_empty() } else { @casts_to_resume(waters) == casts }
  claim every other: Waters {
    other == waters or @casts_to_resume(other) == (old self).casts_to_resume(other)
  }

  last_played = @casts_to_resume(@waters)
  if last_played.is_empty() {
    _ = @set_aside.swap_remove(@waters)
  } else {
    @set_aside[@waters] = last_played
  }

  _ = @set_aside.swap_remove(waters)
  @waters = waters
  @casts = casts
  @is_won = is_won
  if is_won and waters is :charted(number) {
    @best[number] = min(casts.size, @best.get(number) else casts.size)
  }

  if is_won and waters is :own(sea) and edit @own_seas.get(sea) is some(listing) {
    listing.best = min(casts.size, listing.best else casts.size)
  }
}

// An own sea can be played only while it's listed.
pub fn Logbook.has(self, waters: Waters) -> Bool {
  :own(sea) = waters else return true
  @own_seas.has(sea)
}

pub fn Logbook.add(edit self, sea: OwnSea) {
  claim self == Logbook { ..old self, own_seas: @own_seas }
  claim if (old @own_seas).has(sea) { identical(self, old self) }
  claim @own_seas.get(sea) == ((old @own_seas).get(sea) else Listing { best: none })
  claim every other: OwnSea {
    other == sea or @own_seas.get(other) == (old @own_seas).get(other)
  }

  if not @own_seas.has(sea) { @own_seas[sea] = Listing {} }
}

// Going to a level, by choosing it or by opening its link, which isn't a move. `ended` has the
// casts of a voyage there that's over, and isn't to be picked up again.
pub data Visit { waters: Waters, is_by_link: Bool = false, ended: List<Tile> = [] }

Visit is Json {
  is_saved = true
  ended as "given_up"
}

// A voyage is kept only until it's won, so one that's won on arrival is shown this once. Only the
// first release left any like that, since it didn't save whether a voyage was won.
pub fn Visit.arriving(waters: Waters, resumed: Voyage, is_by_link: Bool) -> Visit {
  Visit { waters, is_by_link, ended: if resumed.stage() == :won { resumed.casts } else { [] } }
}

// Other tabs may have saved anything since the visit was made, so this holds for every logbook.
pub fn Logbook.visit(edit self, visit: Visit) {
  // No star or sea is lost, and only a link lists a sea, so one that's removed stays removed.
  claim @best == old @best
  claim every sea: OwnSea {
    if visit.is_by_link and visit.waters == :own(sea) {
      @own_seas.get(sea) == ((old @own_seas).get(sea) else Listing { best: none })
    } else {
      @own_seas.get(sea) == (old @own_seas).get(sea)
    }
  }

  // No voyage is lost, but the very one that has ended.
  claim every waters: Waters {
    before = (old self).casts_to_resume(waters)
    if waters == visit.waters and @has(waters) and before == visit.ended {
      @casts_to_resume(waters).is_empty()
    } else {
      @casts_to_resume(waters) == before
    }
  }

  // It's where the page opens next.
  claim if @has(visit.waters) {
    @waters == visit.waters and @casts == @casts_to_resume(visit.waters)
  }

  if visit.is_by_link and visit.waters is :own(sea) { @add(sea) }
  if not @has(visit.waters) { return }
  casts = @casts_to_resume(visit.waters)
  @record(visit.waters, if casts == visit.ended { [] } else { casts }, false)
}

pub fn Logbook.after(take self, visits: [Visit]) -> Logbook {
  var logbook = self
  for visit in visits { logbook.visit(visit) }
  logbook
}

pub fn Logbook.remove(edit self, sea: OwnSea) {
  claim not @own_seas.has(sea) and @casts_to_resume(:own(sea)).is_empty()
  claim @waters == if old @waters == :own(sea) { Waters.charted(1) } else { old @waters }

  // No other level loses its voyage or its stars.
  claim every other: Waters {
    other == :own(sea) or @casts_to_resume(other) == (old self).casts_to_resume(other)
  }

  claim @best == old @best
  claim every other: OwnSea {
    other == sea or @own_seas.get(other) == (old @own_seas).get(other)
  }

  if @waters == :own(sea) { @record(:charted(1), @casts_to_resume(:charted(1)), false) }
  _ = @set_aside.swap_remove(:own(sea))
  @own_seas.retain((listed, _) => listed != sea)
}

pub fn Logbook.own_stars(self, sea: OwnSea) -> Int {
  claim if @own_seas.get(sea) is some(listing) and listing.best is some(best) {
    result == sea.level().stars_for(best)
  } else {
    result == 0
  }

  listing = @own_seas.get(sea) else return 0
  sea.level().stars_for(listing.best else return 0)
}

pub fn Logbook.stars(self, number: LevelNumber) -> Int {
  claim if @best.get(number) is some(best) {
    result == levels[number - 1].stars_for(best)
  } else {
    result == 0
  }

  casts = @best.get(number) else return 0
  levels[number - 1].stars_for(casts)
}
