import test_tabs { BrowserTab, css, wait }
import ./author {
  link_for, link_with, listed, remove_listed, resume_draft, saved_draft, use, without_host,
}
import ./player {
  casts_left, choose_level, click, is_ringed, open_game, point_at, resume, saved, title,
}
import ./rules/logbook { Logbook }
import ./rules/need { Landing }
import ./rules/samples { crab_island, crab_sea, crabs, forged, largest_sea, sea_called }
import ./rules/voyage { Voyage }

with test_tabs

fn notice(tab: BrowserTab) -> Text { tab.texts(css(".toast")).join("") }

test "a sea that's finished in one browser is played in another, from the link that's copied" {
  set_time_limit(3m)
  author = open_game(browser: "author")
  resume_draft(author, crab_sea().draft)
  author.click("Finish")
  author.click("Copy the link to {crabs}")
  copied = author.copied() else panic("Nothing was copied.")
  expect author.texts(css(".sea-link")) == [copied] and copied.starts_with("http")
  link = without_host(copied)

  earlier = open_game()
  resume(earlier, Logbook { waters: :charted(2), casts: [73] })
  earlier.close()
  tab = open_game(link)
  tab.set_reduced_motion(true)
  expect title(tab) == crabs and tab.texts(css(".casts p")) == ["6 casts left · par 2"]
  tab.click("Hint")
  expect is_ringed(tab, 63)
  point_at(tab, 63, 0)
  click(tab)
  tab.visit(link)
  expect casts_left(tab) == "5 casts left"
  point_at(tab, 63, 1)
  click(tab)
  expect Voyage.replay(saved(tab).waters.level(), saved(tab).casts).homes
    == [some(Landing { shore: 75, berth: 86 })]
  tab.click("Sail on")
  expect listed(tab) == [crabs] and tab.count(css(".own-sea .earned")) == 3
  tab.click(css(".level-title", text: "2. The Needle"))
  tab.reload()
  expect (title(tab), casts_left(tab)) == ("2. The Needle", "7 casts left")
  tab.click("Levels")
  remove_listed(tab, crabs)
  expect saved(tab) == Logbook { waters: :charted(2), casts: [73] }
}

test "a bad link is refused in a sentence, and the page opens where it was with nothing changed" {
  set_time_limit(3m)
  first = open_game()
  resume(first, Logbook { waters: :charted(2), casts: [73] })
  before = first.stored(:local, "logbook")
  first.close()
  link = link_for(crab_sea())
  (cut, uncharted, unsolved) = (
    "it's cut short or damaged.",
    "its sea couldn't have been charted.",
    "its solution doesn't win at its last cast.",
  )
  for (address, reason) in [
    (Text(link.first_bytes(link.size - 5)), cut),
    ("/#se", cut),
    (link_with("%F0%9F"), cut),
    (link_with(forged(it => it.tiles[63] = 4)), uncharted),
    (link_with(forged(it => it.boats[0].anchorage = 63)), uncharted),
    (link_with(forged(it => it.solution = [63])), unsolved),
    (link_with(forged(it => it.solution = [63, 63, 63])), unsolved),
  ] {
    tab = open_game(address)
    expect notice(tab).starts_with("That link can't be opened, since {reason}")
    expect (title(tab), casts_left(tab), tab.address()) == ("2. The Needle", "7 casts left", "/")
    expect tab.stored_keys(:local) == ["logbook"] and tab.stored(:local, "logbook") == before
    tab.close()
  }
}

test "two bad links leave one notice, which stays until the whole link opens" {
  set_time_limit(2m)
  link = link_for(sea_called("Sea A"))
  tab = open_game(link.first_bytes(link.size - 5))
  tab.set_frame_rate(1)
  tab.visit(link.first_bytes(link.size - 9))
  wait(30s)
  expect tab.count(css(".toast")) == 1 and notice(tab).starts_with("That link can't be opened")
  tab.visit(link)
  expect title(tab) == "Sea A" and notice(tab).is_empty()
}

test "OK takes a notice down and casts nothing, and the same bad link brings it back" {
  link = link_for(crab_sea())
  cut_short = link.first_bytes(link.size - 5)
  tab = open_game(cut_short)
  tab.click("OK")
  expect notice(tab).is_empty()
    and (title(tab), casts_left(tab)) == ("1. First Bite", "6 casts left")
  tab.visit(cut_short)
  expect tab.count(css(".toast")) == 1
}

type Step = cut_link | unsolved_link | good_link | other_fragment | dismiss | change_level

test "after any two steps, the only notice is for a bad link that nothing has since answered" {
  set_time_limit(3m)
  first = each(Step.all)
  tab = open_game()
  var reasons = List<Text>()
  for second in Step.all {
    for step in [Step.cut_link, first, second] {
      match step {
        :cut_link => {
          tab.visit(link_with("oops"))
          reasons = ["it's cut short"]
        }
        :unsolved_link => {
          tab.visit(link_with(forged(it => it.solution = [63])))
          reasons = ["its solution doesn't win"]
        }
        :good_link => {
          tab.visit(link_for(crab_sea()))
          reasons.clear()
        }
        :other_fragment => tab.visit("/#top")
        :dismiss => if reasons.pop() is not none { tab.click("Dismiss") }
        :change_level => choose_level(tab, "2. The Needle")
      }

      notices = tab.texts(css(".toast"))
      expect (step, notices.size) == (step, reasons.size)
      expect reasons.all(reason => notices[0].contains(reason))
    }
  }
}

test "a link that's pasted over the draft plays its sea, and a bad one leaves the draft open" {
  tab = open_game()
  resume_draft(tab, crab_island())
  use(tab, "Raise", 0)
  tab.visit(link_with("oops"))
  expect not notice(tab).is_empty()

  // The page wasn't loaded again, or there'd be nothing to undo.
  tab.press("z")
  tab.click("Levels")
  tab.visit(link_for(crab_sea()))
  expect title(tab) == crabs and not tab.is_visible("Own seas")
  choose_level(tab, "2. The Needle")
  tab.visit(link_for(crab_sea()))
  tab.reload()
  expect title(tab) == crabs and saved_draft(tab) == crab_island()
}

test "opening a link again keeps a voyage that's out of casts" {
  tab = open_game(link_for(crab_sea()))
  var logbook = saved(tab)
  logbook.record(:own(crab_sea()), [0, 1, 2, 3, 4, 5], false)
  resume(tab, logbook)
  tab.visit(link_for(crab_sea()))
  expect tab.is_visible("Out of casts") and saved(tab) == logbook
}

test "seas are listed in the order that their links were opened, before a move and after it" {
  set_time_limit(2m)
  tab = open_game()
  seas = List.filled_by(12, i => sea_called("Sea {i}"))
  for sea in seas { tab.visit(link_for(sea)) }
  tab.reload()
  expect title(tab) == "Sea 11" and saved(tab).own_seas.keys() == seas
  point_at(tab, 63, 0)
  click(tab)
  expect tab.stored_keys(:local) == ["logbook"] and saved(tab).own_seas.keys() == seas
}

test "when the browser can't save, a link still plays its sea, and an earlier one isn't lost" {
  tab = open_game(link_for(crab_sea()))
  tab.set_storage_full(true)
  tab.visit(link_for(sea_called("Twin")))
  point_at(tab, 63, 0)
  click(tab)
  expect (title(tab), casts_left(tab)) == ("Twin", "5 casts left")
  expect tab.has_text(css("body"), "couldn't be saved")
  tab.set_storage_full(false)
  tab.reload()
  expect title(tab) == crabs
}

test "no title in a link can spoil the save, or be taken for markup" {
  set_time_limit(2m)
  tab = open_game()
  resume(tab, Logbook { casts: [63] })
  titles = ["a", "\u{feff}a", "a\u{0}", "\"\\\u{2028}\u{ffff}", "<b>a</b>", "\u{202e}a"]
  seas = titles.map(name => sea_called(name))
  for sea in seas { tab.visit(link_for(sea)) }
  tab.reload()
  choose_level(tab, "1. First Bite")
  expect saved(tab).own_seas.keys() == seas and casts_left(tab) == "5 casts left"
  tab.click("Levels")
  expect listed(tab)[1] == "<b>a</b>"
  codes = tab.texts(css(".sea-link")).map(link => Text(link.cut('=').1 else ""))
  expect codes == seas.reversed().map(sea => sea.code())
}

test "a fragment that isn't a sea's is left alone" {
  tab = open_game("/#top")
  expect notice(tab).is_empty() and tab.address() == "/#top"
}

test "the largest sea has a link of under 2,000 characters, which fits a small screen" {
  set_time_limit(3m)
  sea = largest_sea(each("🦀", "W"))
  tab = open_game(link_for(sea))
  expect saved(tab).waters == :own(sea) and casts_left(tab) == "24 casts left"
  tab.resize(320, 568)
  tab.click("Levels")
  expect tab.texts(css(".sea-link"))[0].size <= 2000
    and not tab.overflows_horizontally(css("dialog"))
}
