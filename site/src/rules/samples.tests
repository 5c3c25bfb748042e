// The coasts, drafts and seas that several modules' tests share.
import bytes
import codec
import ./boat { Boat }
import ./coast { Coast }
import ./draft { Draft }
import ./hex { Tile, all_tiles, tile_at }
import ./logbook { Logbook }
import ./own_sea { OwnSea }
import ./packed { Packed }
import ./sounding
import ./terrain { Terrain }

pub fn at(q: Int, r: Int) -> Tile { tile_at(q, r) else panic("There's no such tile.") }

// In the west is a ring of land round a lagoon, with two forests and a wreck. In the east is a
// rocky cove, whose harbor opens to the north. In the south is a lone stack.
pub fn three_islands() -> Coast {
  text = """
         .. .. .. .. .. ..
        .. .. .. .. .. .. ..
       .. .. .. .. .. .. .. ..
      .. .. .. .. .. .. .. .. ..
     .. F1 F2 .. .. .. .. .. .. ..
    .. W1 .. C1 .. .. .. R1 r2 .. ..
     .. S1 C1 .. .. .. .. R1 R1 ..
      .. .. .. .. .. .. .. .. ..
       .. .. .. .. .. .. .. ..
        .. .. R3 .. .. .. ..
         .. .. .. .. .. ..
    """
  Coast(sounding.parse(text) else panic("unreadable"))
}

pub fn raise(edit draft: Draft, tile: Tile, times: Int) {
  for _ in 0..times { draft.shape(:raise, tile) }
}

pub fn tiles_of(draft: Draft, terrain: Terrain) -> List<Tile> {
  all_tiles.filter(tile => draft.seabed.grounds[tile] == terrain.ground)
}

// A bank whose top is just under water, and a boat that needs a beach and room for 7.
pub fn crab_island() -> Draft {
  var draft = Draft.blank()
  raise(edit draft, 63, 3)
  _ = draft.put_boat(Boat { crew: "The Netmenders", anchorage: 123, needs: [:beach, :room(7)] })
  draft
}

pub const crabs = "Île aux Crabes 🦀"

// The crabs' island, finished: two casts at 63 win it.
pub fn crab_sea() -> OwnSea {
  var draft = crab_island()
  draft.rename(crabs)
  draft.offer([63, 63])
  OwnSea.of(draft) else panic("It has no solution.")
}

// The crabs' sea under another title, which makes it another sea.
pub fn sea_called(title: Str) -> OwnSea {
  var draft = crab_sea().draft
  draft.rename(title)
  OwnSea.of(draft) else panic("It has no solution.")
}

// The code of a link to the crabs' sea that someone has tampered with.
pub fn forged(tamper: fn(edit Packed)) -> Text {
  var packed = Packed(crab_sea().draft)
  tamper(edit packed)
  codec.base64_url(bytes.encode(packed))
}

// Level 1 has a cast and two stars, and the crabs' sea, which is being played, has a cast too.
pub fn playing_crabs() -> Logbook {
  var logbook = Logbook { casts: [63], best: Map.of([1], number => (number, 4)) }
  logbook.add(crab_sea())
  logbook.record(:own(crab_sea()), [0], false)
  logbook
}

// It has the longest names, the most boats and needs, and the longest solution.
pub fn largest_sea(letter: Str) -> OwnSea {
  name = letter.repeat(30)
  var draft = crab_island()
  draft.rename(name)
  for anchorage in [123, 124, 125, 126] {
    expect draft.put_boat(Boat { crew: name, anchorage, needs: [:hill(2), :room(7), :islet(91)] })
  }

  draft.offer(List.filled_by(18, i => Tile(120 + i % 7)) + [63, 63])
  OwnSea.of(draft) else panic("It has no solution.")
}
