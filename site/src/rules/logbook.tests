import ./samples { crab_sea, sea_called }

test "every level has a number" {
  expect LevelNumber.of(levels.size) is not none and LevelNumber.of(levels.size + 1) is none
}

test "only a win earns stars, and a worse one takes none away" {
  var logbook = Logbook {}
  logbook.record(:charted(1), [63, 63], false)
  expect logbook.stars(1) == 0
  logbook.record(:charted(1), [1, 2, 63, 63, 63], true)
  expect logbook.stars(1) == 2
  logbook.record(:charted(1), [1, 2, 3, 63, 63, 63], true)
  expect (logbook.stars(1), logbook.stars(2)) == (2, 0)
  logbook.record(:charted(1), [63, 63, 63], true)
  expect logbook.stars(1) == 3
}

test "an own sea is listed once, and keeps its voyage and stars through a save" {
  (crabs, twin) = (crab_sea(), sea_called("Twin"))
  var logbook = Logbook {}
  logbook.add(crabs)
  logbook.add(twin)
  logbook.record(:own(crabs), [0, 63, 63], true)
  logbook.record(:own(crabs), [0, 1, 2, 63, 63], true)
  logbook.record(:own(crabs), [63], false)
  logbook.record(:own(twin), [5], false)
  logbook.add(crab_sea())
  reread = json.decode<Logbook>(json.encode(logbook))
  expect reread == logbook and reread.own_seas.keys() == [crabs, twin]
  expect (reread.own_stars(crabs), reread.own_stars(twin)) == (2, 0)
  expect reread.casts_to_resume(:own(crabs)) == [63]
}

test "removing the sea that was played last takes its voyage and stars, and resumes level 1" {
  crabs = crab_sea()
  var logbook = Logbook { casts: [63] }
  logbook.add(crabs)
  logbook.record(:own(crabs), [63, 63], true)
  logbook.record(:own(crabs), [63], false)
  logbook.remove(crabs)
  expect logbook == Logbook { casts: [63] }
}
