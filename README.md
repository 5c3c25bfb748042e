# Islands on a Fishing Line

This is a puzzle game for the browser. Ummock the giant is fishing for somewhere to live. You hook the
seabed and haul it up a step at a time, with whatever ground, forests and wrecks come with it, until
every waiting boat has a home. There are ten charted levels and 500 uncharted seas, which are
generated. You can also chart a sea of your own, and send it to a friend as a link.

## Start and play

Run this in the project's folder, and open http://127.0.0.1:8080.

    stet run --watch

The game is written in Stet, whose pages are experimental, and it has only been tried in Chromium.

The page opens on level 1, where one boat needs a beach and an island of 12 tiles. To win it:

1. Point at the top of the sandbank, which is the tile in the very middle of the sea. The readout in the
   sky says "Sand at 0, under the sea" and "Lifts 35 tiles, 1 out of the water."
2. Click three times without moving the mouse. Each click is a cast, and the island grows to 1, 7 and
   then 18 tiles.
3. The boat settles, and a banner says "You took 3 casts, and par is 3." Choose "Sail on" for level 2.

On a touch screen, tap once to aim and again to haul. On a keyboard, the arrows aim and Enter hauls,
so Up and then Enter three times wins level 1 too. Undo is free, Hint points the way, and your
progress is kept in the browser. The question mark explains the picture and lists the keys.

## What's proved

`stet prove` shows that these hold for every seabed, cast and edit. [The rules](#the-rules) explain
their terms.

- **The ground keeps to its limits.** No slope is too steep, and the outer ring is always one open
  sea. A haul, Lower and Ground each do what the rules say, and move only the tiles that they must.
  Each is refused exactly when the rules say, and then nothing changes.
- **Aiming tells the truth.** A cast's forecast names just the tiles that would rise and surface.
  Ground's preview is refused exactly when the stroke is, and otherwise names just the tiles that it
  would lay and sink. When a tile's forecast is drawn, it's marked exactly if it would rise, and filled
  in exactly if it would surface. When heights are drawn, each tile has one, and it's the true one.
- **Boats settle where they should.** Islands, harbors and lagoons are found and measured rightly, and
  each need is met exactly when the ground has what it asks for. A boat's home is the nearest shore
  that it can reach and that meets all its needs, and it waits only if there's none. Its card is
  measured against its home, or else a shore within reach that ticks the most of its needs.
- **A voyage is scored rightly.** Each cast counts once, within the limit, and the ground is always
  what those casts haul up. Winning, running out of casts and stars follow the rules. Replaying a
  save stops early only at a cast that has to be refused.
- **A hint is the first of its four kinds that applies,** so it never says to take back a cast when one
  or two more would win. One from the level's solution is checked on every call, and is given only if
  it's seen to win.
- **Drafts and own seas are lawful.** Their ground, boats and needs keep to charting's limits, and
  saving a boat is refused exactly when it would break them. A solution is kept, dropped and replaced
  exactly as the rules say. That an own sea is won by its solution's last cast, within par plus four,
  is checked whenever one is finished, opened or loaded, and nothing else can make one.
- **The code in a link reads back as exactly its sea,** in the release that wrote it.
- **A change to the logbook loses nothing else.** Recording a voyage, listing a sea or removing one
  touches no other level's voyage or stars. A win becomes its level's best unless there's a better one,
  and stars follow the best. Opening a link or choosing a level loses no sea, no star and no voyage but
  the one that it ends, whatever other tabs have saved first. A link lists its sea, and a choice lists
  none. Remove goes ahead only after the player has said yes to a question.

The proofs say that an answer is right, and mostly not that there will be one. They take as given
where the tiles lie, how distance is counted, which tiles are the outer ring, which texts can be a
name, and what the five kinds of ground are made of.

## What's only tested

`stet test` checks the rest, and needs Chromium.

- **What the proofs take as given** is tested for all 127 tiles, or by examples. So are reading a
  seabed from text, the previews of the other tools, where the Boats tool can put a boat, which of
  several equally good shores a card uses, and which of a solution's casts are still to be made.
- **Every level** can be won in par, by its solution and by hints alone, and still matches the
  fingerprint that it was released with. Old saves and links still open.
- **Slow models** are compared with hauls, edits, islands, lagoons and hints, in case a claim is wrong.
  That the game never hangs or stops with an error is only tested, partly by random play.
- **The controls** are tested in Chromium, by mouse, touch and keys. That covers which tile, tool,
  brush, level and limit are used, Undo and Redo, trying a draft, and which sea Remove takes.
- **Saving in the browser** is tested through reloads, full storage and tabs that act at the same
  moment. That covers which voyage a choice ends, and getting a code into an address and out again.
- **What the page shows** is read back: its words, counts and ticks, the canvas at chosen points, and
  the layout on up to 14 shapes of screen.

Nothing checks how the sounds sound, or a stylus. Speed was measured by hand, in Chromium on a
desktop. The slowest hint that was found took 0.6 seconds, on an own sea that was built to be slow,
and 100 own seas of par 20 added 0.16 seconds to loading the page.

## The rules

SPEC.md is the owner's brief. These rules fill it in, with the game's own choices wherever something
was left open. Those marked **Always** must hold whatever else changes.

### Ground and casts

- The sea has 127 tiles, numbered from 0 to 126, from north to south and then from west to east.
  A tie between shores, berths or tiles for Hint to ring goes to the lowest number, which is the most
  northern and then the most western.
- Heights are whole steps from −3 to 6, and ground is dry from 1 up.
- Sand can stand one step above a neighbor, clay two and rock three. It's the upper tile that counts.
- A cast raises the hooked tile by one step, and only those others that the slopes need. It's refused,
  at no cost, if it would lift a tile past 6, or beach the outer ring where the boats wait.
- **Always:** no slope in a level, a draft or a shared sea exceeds its material's limit, the outer ring
  stays under water, and a cast or an edit moves only the tiles that it must.

### Boats and winning

- An island is dry tiles that are joined. A lagoon is water that can't be sailed to from the outer
  ring, and an island has one if it borders one. A harbor is open sea at −1 or deeper, with land on
  three or more sides, and a boat that needs one ties up in it.
- Each boat settles at the nearest shore that meets all its needs, counting the tiles that it has to
  sail from its anchorage. A tie between shores is broken first, and then one between that shore's
  berths. Boats may share a shore.
- A boat moves if a nearer shore comes up, and puts to sea again if its own is spoiled.
- A level is won when every boat is settled at once, within its limit of casts.
- Par is the length of a level's own solution, and can be beaten. Par or fewer earns three stars, up to
  two casts more earn two, and any other win earns one. Stars are kept for charted levels and own seas.

### Hint

Hint gives the first of these that applies. A win counts only if it fits in the casts that are left,
and none of its casts is refused.

1. If one cast wins, it rings that tile.
2. If the level's own solution can be finished from here, it rings its next tile.
3. If two casts win, it rings the first of them.
4. Otherwise, it says to take back the fewest casts after which 1 or 2 applies.

A hint stays up through undos and is worked out again after each, so it may ring a tile sooner than it
said. It has to appear within a second on a desktop, though a phone may take longer. So **apart from
the level's own solution, Hint looks only two casts ahead,** and may say to take casts back where three
or more would win.

### Aiming

- The hook stays on its tile while land moves, or Hint's ring comes up, under a mouse that's resting.
  A second tap that lands on another tile only aims, however near it is. A stylus acts as a mouse does.
- Pointing or tapping inside Hint's ring, as it is at its widest, aims at the ringed tile, whatever land
  is in front.
- A click casts or edits only where the player aimed at the sea. A double-click or double tap on a
  dialog's button, up to half a second apart, does just what one click does, and one that begins on a
  banner doesn't reach the sea. Further clicks that follow as quickly are dropped too. A click counts
  at once if the pointer has moved, by more than 6 pixels for a mouse or 24 for a finger or a stylus.

### The screen

- The readout, which says what a cast or an edit would do, is in the sky, clear of the heights.
- The banner at the end of a voyage covers no tile and not the seated giant, and stays in view as the
  page scrolls. It's in the sky of a large window, above the side panel in a smaller one, and below
  the tools on a narrow screen. If that's too short to hold them all, the banner lies along its foot,
  and the page scrolls out from under it.
- Heights, markers and the crews' numbers are in type of at least 9 CSS pixels, with each height on
  its own tile. Only on a canvas under 313 by 288, whose tiles can't hold that, is the type smaller.
- No height, crew's number or marker lies over another. A crew's steps aside, with a line back to where
  it belongs, and shows even when land is in front. Boats that share a berth lie side by side, and with
  Heights on, a harbor's anchor is beside its height.

### Charting a sea

"Chart a sea", under Levels, begins a draft. That's either blank, or a copy of the starting ground and
boats of the level that the tab played last, with the crews' names and the default title. There's one
draft, and the page asks before replacing it. It's shown as its voyage would begin, so a boat that's
settled already is at its home.

- **Raise** hauls a tile, and is refused, just as a cast is.
- **Lower** sinks a tile one step, and only those others that would stand too steep. It's refused at −3.
- **Ground** makes a tile sand, clay, rock, a forest on clay or a wreck on sand. If that can't hold its
  height, it sinks as little as it must, with only those that have to follow. It's refused on the
  outer ring, which stays bare sand.
- **Wide** (G) makes Ground lay the aimed tile and its six neighbors as one edit, leaving out any on the
  outer ring. It sinks only what must sink once the whole brush has its new ground. Aiming outlines
  the brush, and the readout counts all of it: "Makes each of 7 tiles clay, and sinks 1 tile." The
  other tools and casts ignore Wide, and it's off when the page loads or a new draft begins. Switching
  it isn't an edit and doesn't choose Ground, and holding G switches it once.
- **Boats** puts up to four boats on the outer ring, each on its own tile, and edits or removes them. It
  picks a boat by its tile, and not by its sail. Each has one to three needs of different kinds. A
  hill's number is 1 to 6, and the others' are 1 to 91.
- **A title or a name** is one line of 1 to 30 Unicode code points, so a flag or a joined emoji counts as
  several. Counted as they're seen, 30 characters could be too long for any link. It can't be all white
  space, though other invisible characters are allowed.
- **Try it** plays the draft with 20 casts, no Hint and no stars. It's refused if there's no boat, or all
  are settled already. The shortest win, the earliest if tied, is the solution. Its length is par, and
  the limit is four more. Any change but to the title or a name drops the solution.
- **Undo** takes back an edit or a renaming, and brings back a solution that the edit dropped. A win isn't
  a step to undo, and nor is an edit that changes nothing, which keeps the solution. Undoing a renaming
  keeps a solution that was found since.
- **Always:** a stroke of Ground changes the ground of no tile outside its brush. What aiming shows is
  what it does, and one Undo takes all of it back.

### Own seas and links

- **Finish** needs a solution, and moves the draft to "Own seas", where it never changes. It opens Levels
  at the new sea, over the level that was played last. If the browser can't save it, the draft is kept.
- Hint, stars and voyages work on an own sea as on a charted level, and "Sail on" opens Levels. A new
  sea has no stars until it's played.
- A sea's link holds all of it in at most 2,000 characters, of which 600 are left for the site's
  address. Opening one plays the sea, and lists it unless one that's alike is listed. Seas are alike if
  their ground, title, boats, names and solution all are, in the same order.
- A link is refused if it's cut short, if its sea couldn't have been charted, or if its solution
  doesn't win at exactly its last cast. Nothing that's saved changes. There's one notice at most, for
  the latest bad link, and it stays until it's closed or a link opens in that tab.
- **Remove** asks first, and takes the sea's voyage and stars. Any tab that's playing it goes to level 1.
- **Always:** every own sea can be won in par, and its link gives exactly the same sea in any browser. So
  links that have been sent have to go on opening.

### Saving and tabs

- The logbook holds the voyages, stars and own seas. A voyage is saved as its level's number and its
  casts, so **a level and its par must never change once they're released.**
- Each level's voyage is kept until it's won, and picks up where it was left. Unfinished uncharted seas
  are listed under Levels. The page opens on the level that was played last, in any tab.
- Redo, and the Undo of a Start over, last only until a reload or a change of level. A draft's Undo
  ends at a reload. A try isn't saved, apart from its win, and a tab that's reloaded while charting or
  trying comes back to the draft.
- Two tabs on the same level share one saved voyage, and the last to move wins. A cast, Undo, Redo,
  "Start over", "Play again" and "Try again" are moves, and choosing a level isn't.
- Choosing the current level picks up any unfinished voyage that another tab has since saved there,
  which is one that has casts and isn't won. Otherwise it starts the level over if it's won or out of
  casts, and Undo takes that back.
- Tabs share the draft, but each has its own tool and its own Wide. A change in one empties the others'
  Undo, and a win counts only if it wins the draft as it then stands.
- A move, Finish and Remove save the whole logbook, so **if two tabs each do one of those within a few
  milliseconds, one save can erase the other.** A link or a choice of level is saved by itself, where no
  other tab writes. It runs that risk only if the browser's storage is too full to hold it that way.
- If saved progress is damaged from outside the game, the page may start afresh.
- **Always:** charting, opening links and removing seas never lose another level's voyage or stars.
  Opening links or choosing a level never loses a sea, a star or another tab's voyage, however the tabs
  are timed. Each tab plays its own link's sea, and a sea that's removed stays removed.

## The code

It's all in site/src, and `stet release` builds it into site/dist.

- **rules/** has the game, with no vars or views. Start with seabed.stet, boat.stet and voyage.stet.
  Charting starts at draft.stet, preview.stet is what aiming shows, and packed.stet is the format of a
  link. The lemmas for the coast and the hints are in rules/proofs.
- **picture/** paints a frame, and moves things smoothly toward the state of the game.
- **The state** is in play.stet for the level, charting.stet for the draft, trial.stet for a try and
  aim.stet for the hook. scene.stet has the mode, which says what's on the sea, and sends it each click
  and key. navigation.stet goes to a level, and saves.stet shares the logbook between tabs.
- **The views** start at app.stet. The other files beside it have the rest, and the keys, links and sounds.
- **A test** is beside its module, or in a file that's named for its subject, such as tabs.tests. The
  page's tests share the steps in player.tests and author.tests. Sample coasts, drafts and seas are in
  rules/samples.tests, and picture/frames.tests makes a frame that's at rest. Spec functions and slow
  models look like copies of the code on purpose, so keep them apart from it.

It uses Stet's look, icons, dialog, toasts, shortcuts, extra/undo and extra/gestures. Toasts are only
for links, since a cast's refusal is explained before it's made and an ending has to stay up. It leaves
out tooltips, since needs are spelled out on their cards, where a finger doesn't have to hover, and
tabs, since charting's tools have no panels to show. Double clicks don't use the gestures' `Taps`,
which knows one only once it's over, when its press has already reached the page. Visits to a level
don't use `storage.records`, which loads after the page has had to open one.
