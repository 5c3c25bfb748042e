import ./boat { Boat }
import ./campaign { levels }
import ./hex { Tile }
import ./samples { crab_island, crab_sea, forged }

test "a draft can't be finished without a solution" {
  expect OwnSea.of(each(Draft.blank(), crab_island(), Draft.copy_of(levels[0]))) is none
}

// Players have sent links like this one, so it isn't one to just update.
const released_code = """
  hGwtaE7coZz0VMOObGUgYXV4IENyYWJlcyDwn6aASiUzMzMzYmJiPWJYfwAAAAAAAAAAAAAAAAAAAAEBAQAAAAAAAA
  ECAgEBIAEAAAABAgMNIQ0NIAAAAAECAywXFw4CAQAAAAABAgMXFQ0hAQAAAAAAASoCFw0XAQAWAAAAAQEBFhUWABcA
  AAAAAAAAFAAAAAAAAAAAAAAAAAAAAAAAAAAAAAAAAAAAAACkA4NMXaox4GPBplAFwYcFFMFVygMYUlBVbW1vY2sncy
  BMdWdnYWdlYsA6qcD6PBh5S1RoZSBCYXRoZXJzY8DiBcGHBQXA4M4YfkpUaGUgUGlsb3RzYsDKHcF5ugIYRU9UaGUg
  QmVsbCBSaW5nZXI
  """

test "a link from the first release with charting still gives its sea" {
  expect OwnSea.from_code(released_code.replace("\n", "")) == every_kind_sea()
}

// It has each terrain, and each kind of need.
fn every_kind_sea() -> OwnSea {
  var draft = Draft.copy_of(levels[9])
  draft.rename("Île aux Crabes 🦀")
  draft.shape(:ground(:wreck), 48)
  expect draft.put_boat(Boat { ..draft.boats[2], needs: [:harbor, :room(5), :wreck] })
  draft.offer(levels[9].solution)
  OwnSea.of(draft) else panic("It has no solution.")
}

test "a link that's cut short anywhere is refused" {
  code = crab_sea().code()
  for size in 0..code.size {
    expect OwnSea.from_code(code.first_bytes(size)) fails BadLink.cut_short
  }
}

test "a link is refused if its sea couldn't have been charted" {
  expect OwnSea.from_code(forged(_ => {})) == crab_sea()
  code = forged(it => match each(0..13) {
    0 => it.tiles[63] = 4
    1 => it.boats[0].anchorage = 63
    2 => it.tiles = [4; 127]
    3 => it.tiles[0] = 20
    4 => it.tiles[0] = 40
    5 => it.tiles[8] = 50
    6 => it.title = ""
    7 => it.boats[0].crew = "a".repeat(31)
    8 => it.boats[0].needs = []
    9 => it.boats[0].needs.push(:room(1))
    10 => it.boats[0].needs.push(:islet(92))
    11 => it.boats = it.boats + it.boats
    else => it.solution = List.filled_by(19, i => Tile(i % 7)) + it.solution
  })

  expect OwnSea.from_code(code) fails BadLink.unchartable
}

test "a link is refused unless its solution wins at exactly its last cast" {
  code = forged(it => match each(0..6) {
    0 => it.solution = [63]
    1 => it.solution = [63, 63, 63]
    2 => it.solution = []
    3 => it.solution = [0, 0, 0, 0, 63, 63]
    4 => it.boats = []
    else => (it.boats, it.solution) = (List<Boat>(), List<Tile>())
  })

  expect OwnSea.from_code(code) fails BadLink.unsolved
}

// Each field is as long as it can be written, whether or not the sea could then be won.
test "the longest code leaves 600 of a link's 2,000 characters for the site's address" {
  name = "🦀".repeat(30)
  boat = Boat { crew: name, anchorage: 126, needs: [:timber(91), :room(91), :islet(91)] }
  code = forged(it => {
    it.title = copy name
    it.boats = List.filled(4, boat)
    it.solution = List.filled(20, Tile(126))
  })

  expect code.size <= 1400
}

test "a link with bytes changed is refused, or gives a sea that its solution wins" (
  changes: List<(u8, u8)>,
) {
  var written = bytes.encode(Packed(crab_sea().draft))
  for (at, byte) in changes[..min(changes.size, 3)] { written[at % written.size] = byte }
  sea = OwnSea.from_code(codec.base64_url(written)) catch _ { return }
  expect is_won_by(sea.level(), sea.draft.solution) and OwnSea.from_code(sea.code()) == sea
}
