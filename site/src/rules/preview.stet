// What a click on the aimed tile would do, whether that's a cast or an edit. The readout says it,
// and the picture marks it.
import ./fleet { Flaw, explain_flaw }
import ./forecast { Forecast }
import ./hex { Tile }
import ./seabed { Snag, explain_snag }
import ./terrain { Terrain }

pub data Preview { aimed: Tile, effect: Effect }

pub type Effect =
  // This is a cast or Raise. If it would be refused, its forecast says why.
  | haul(Forecast)
  | lower(sinking: List<Tile>)
  // `laid` includes any tiles that have that ground already.
  | lay(terrain: Terrain, laid: List<Tile>, sinking: List<Tile>)
  | put_boat
  | edit_boat(crew: Int)
  | ground_refused(Snag)
  | boat_refused(Flaw)

pub fn Preview.of_haul(take forecast: Forecast) -> Preview {
  Preview { aimed: forecast.hooked, effect: :haul(forecast) }
}

pub fn Preview.snag(self) -> Snag? {
  match @effect {
    :haul(forecast) => forecast.snag
    :ground_refused(snag) => snag
    else => none
  }
}

pub fn Preview.is_refused(self) -> Bool { @snag() is not none or @effect is :boat_refused(_) }

pub fn Preview.rising(self) -> [Tile] {
  if @effect is :haul(forecast) { forecast.rising } else { [] }
}

pub fn Preview.sinking(self) -> [Tile] {
  if @effect is :lower(sinking) | :lay(_, _, sinking) { sinking } else { [] }
}

pub fn Preview.laid(self) -> [Tile] {
  if @effect is :lay(_, laid, _) { laid } else { [] }
}

pub fn Preview.summary(self) -> Text {
  sunk = @sinking().size.with_noun("tile", "tiles")
  match @effect {
    :haul(forecast) => forecast.summary()
    :lower(_) => "Sinks {sunk}."
    :lay(terrain, laid, sinking) => {
      target = if laid.size == 1 { "it" } else { "each of {laid.size} tiles" }
      made = "Makes {target} {terrain.noun}"
      if sinking.is_empty() { "{made}." } else { "{made}, and sinks {sunk}." }
    }
    :put_boat => "Puts a boat here."
    :edit_boat(crew) => "Edits or removes boat {crew + 1}."
    :ground_refused(snag) => explain_snag(snag)
    :boat_refused(flaw) => explain_flaw(flaw)
  }
}
