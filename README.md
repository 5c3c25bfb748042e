# Islands on a Fishing Line

Ummock the giant is fishing for somewhere to live. Hook the seabed and haul it up a step at a time,
with whatever ground, forests and wrecks come with it, until every waiting boat has a home. There
are ten charted levels and 500 generated ones.

Point at a tile to see what would rise, and click to haul. On a touch screen, tap once to aim and
again to haul. On a keyboard, use the arrows and Enter. Undo is free, Hint points the way, and your
progress is kept in the browser.

    stet run --watch    # serves it at http://127.0.0.1:8080
    stet test           # the page's tests need Chromium
    stet prove
    stet release        # writes the site to site/dist

It's written in Stet, whose pages are experimental. It has only been tried in Chromium.

## The rules

- Heights are whole steps from −3 to 6, and ground is dry from 1 up.
- Sand can stand one step above a neighbor, clay two and rock three.
- A cast raises the hooked tile by one step, and only those others that the slopes need.
- Each boat settles at the nearest shore that meets all its needs. A level is won when every boat
  is settled at once, within its limit of casts.

The brief left these open, so they're this game's choices:

- A slope is limited by the material of its upper tile.
- A cast is refused, at no cost, if it would lift a tile past 6, or beach the outer ring where the
  boats wait.
- "Nearest" counts the tiles that a boat has to sail from its anchorage. A tie goes to the most
  northern shore, and then the most western. Boats may share a shore.
- Homes follow the coast as it stands. A boat moves if a nearer shore comes up, and puts to sea again
  if its own is spoiled.
- Par is the shortest known solution, and may be beatable, above all in a generated level. Par earns
  three stars, up to two casts more earn two, and any other win earns one. Stars are kept for the ten
  charted levels only.

## What's proved

These hold for every seabed and every cast, in any call that returns.

- No slope ever exceeds what its material allows, and the outer ring is always under water.
- A haul raises the hooked tile by exactly one step. Nothing sinks or rises by more than a step, and
  there's no lawful outcome that leaves any tile lower.
- A haul is refused only when it can't be made within those rules, and then nothing changes.
- A voyage never has more casts than its limit, and each cast that's made is counted once.
- After every cast, each boat's home is a shore that it can reach and that meets all its needs, and
  no such shore is nearer. A boat waits only if there's none. The search that counts the tiles to
  sail finds the shortest ways.
- Recording a result never loses a level's best one, or makes it worse.

The proofs take as given which tiles are neighbors and which are the outer ring, what each need
means, and the survey that finds islands, harbors and lagoons. Those are only tested.

## What's only tested

- Hauls, islands and lagoons, against slow models. Harbors, needs and ties, against examples that were
  worked by hand.
- That all 510 levels can be won in par, and that following the hints wins a charted level.
- The page, in Chromium: the mouse, touch and keys, undo, saving, two tabs, the cards and the forecast.
  All ten charted levels are played through, and the canvas is read back at chosen points.

Nothing checks how the sounds sound, or the height numbers that are painted on the canvas.

## The code

- site/src/rules has the game, with no vars or views. Start with seabed.stet and boat.stet.
- site/src/picture paints a frame, and moves things smoothly toward the state of the game.
- site/src/play.stet has that state, and the files beside it have the views, keys and sounds.

It uses Stet's look, icons, dialog, shortcuts, extra/undo and extra/gestures. It leaves out toasts,
since a refusal is explained before the cast and an ending has to stay up, and tooltips, since needs
are spelled out on their cards, where a finger doesn't have to hover.
