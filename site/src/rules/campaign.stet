// The giant's ten fishing grounds, in the order that he visits them. sounding.stet explains how
// their seabeds are written.
import ./boat { Boat }
import ./hex { Tile, tile_at }
import ./seabed { Seabed }
import ./sounding
import ./voyage { Level }

pub const levels: List<Level> = [
  first_bite(),
  the_needle(),
  the_drowned_wood(),
  safe_harbor(),
  finders_keepers(),
  still_water(),
  high_pasture(),
  the_narrows(),
  fire_under_water(),
  somewhere_to_sit(),
]

fn at(q: Int, r: Int) -> Tile { tile_at(q, r) else panic("There's no tile at {q}, {r}.") }

fn seabed_from(text: Str) -> Seabed { sounding.parse(text) else panic("A seabed can't be read.") }

fn first_bite() -> Level {
  soundings = """
         .. .. .. .. .. ..
        .. .. .. .. .. .. ..
       .. r2 .. .. .. .. .. ..
      .. r1 r2 .. .. .. .. .. ..
     .. .. .. .. .. f2 .. .. .. ..
    .. .. .. .. .. s0 .. .. .. .. ..
     .. .. .. .. .. .. .. .. r2 ..
      .. .. .. .. .. .. .. r1 ..
       .. w2 .. .. .. .. .. ..
        .. .. .. .. .. .. ..
         .. .. .. .. .. ..
    """
  Level {
    title: "First Bite",
    story: "Ummock the giant has stood in the sea for three hundred years, and would like to sit down. Hook the top of the sandbank, and see how much comes with it.",
    seabed: seabed_from(soundings),
    boats: [Boat { crew: "The Netmenders", anchorage: at(-3, 6), needs: [:beach, :room(12)] }],
    cast_limit: 6,
    solution: [at(0, 0), at(0, 0), at(0, 0)],
  }
}

fn the_needle() -> Level {
  soundings = """
         .. .. .. .. .. ..
        .. .. .. .. .. .. ..
       .. .. .. .. .. r2 r2 ..
      .. .. .. .. .. r2 r0 r2 ..
     .. .. .. .. .. .. r3 r1 .. ..
    .. .. .. .. .. .. .. .. .. .. ..
     .. .. s0 .. .. .. .. .. .. ..
      .. .. .. .. .. .. .. .. ..
       .. .. .. .. .. .. f2 ..
        .. .. .. .. .. c2 ..
         .. .. .. .. .. ..
    """
  Level {
    title: "The Needle",
    story: "Sand can stand only one step above its neighbors, so it comes up broad. Rock can stand three, so it comes up nearly alone.",
    seabed: seabed_from(soundings),
    boats: [
      Boat { crew: "The Lamplighters", anchorage: at(6, 0), needs: [:cliff, :hill(3), :islet(2)] },
      Boat { crew: "The Cocklers", anchorage: at(-6, 4), needs: [:beach, :room(5)] },
    ],
    cast_limit: 8,
    solution: [at(-3, 1), at(3, -2), at(3, -2), at(-3, 1), at(3, -2)],
  }
}

fn the_drowned_wood() -> Level {
  soundings = """
         .. .. .. .. .. ..
        .. .. .. .. .. .. ..
       .. .. f2 .. .. .. .. ..
      .. .. c2 f1 c2 .. .. r1 ..
     .. .. f1 c1 s0 f1 .. .. r2 ..
    .. .. .. c0 f1 .. c1 f2 .. .. ..
     .. .. f1 .. .. f1 c2 .. .. ..
      .. .. .. f2 .. .. .. .. ..
       .. .. .. .. .. .. .. ..
        .. .. .. .. .. .. ..
         .. .. .. .. .. ..
    """
  Level {
    title: "The Drowned Wood",
    story: "A forest went under here, and it's still holding its breath. You could hook the trees one by one, or find the ground that they all hang from.",
    seabed: seabed_from(soundings),
    boats: [Boat { crew: "The Shipwrights", anchorage: at(0, 6), needs: [:timber(5), :beach] }],
    cast_limit: 8,
    solution: [at(0, 0), at(0, 0), at(0, 0), at(0, 0)],
  }
}

fn safe_harbor() -> Level {
  soundings = """
         .. .. .. .. .. ..
        .. .. .. .. .. .. ..
       .. .. .. .. .. .. .. ..
      .. .. .. f1 c1 .. .. .. ..
     .. .. s0 .. r0 R1 c1 .. .. ..
    .. .. .. .. r1 r3 r1 s0 .. .. ..
     .. .. .. c0 r3 r2 .. .. .. ..
      .. .. .. r2 .. .. .. .. ..
       .. .. .. .. .. .. w2 ..
        .. .. .. .. .. .. ..
         .. .. .. .. .. ..
    """
  Level {
    title: "Safe Harbor",
    story: "Traders want deep water with land around it. Sand drags up whatever is beside it, so let rock face the water.",
    seabed: seabed_from(soundings),
    boats: [Boat { crew: "The Salt Traders", anchorage: at(-3, 6), needs: [:harbor, :room(7)] }],
    cast_limit: 7,
    solution: [at(1, 1), at(1, 1), at(1, 1)],
  }
}

fn finders_keepers() -> Level {
  soundings = """
         .. .. .. .. .. ..
        .. .. .. .. .. .. ..
       .. .. .. .. .. .. .. ..
      .. .. f1 c1 .. .. .. .. ..
     .. .. c0 .. .. .. r1 r2 .. ..
    .. .. w1 .. s0 .. w1 r0 .. .. ..
     .. .. .. .. .. .. r2 .. .. ..
      .. .. c1 .. .. .. .. .. ..
       .. .. .. .. .. .. .. ..
        .. .. .. .. .. .. ..
         .. .. .. .. .. ..
    """
  Level {
    title: "Finders Keepers",
    story: "Two wrecks lie on the same bank. One crew wants a whole town, and the other wants no neighbors at all.",
    seabed: seabed_from(soundings),
    boats: [
      Boat { crew: "The Tinkers", anchorage: at(-6, 3), needs: [:wreck, :room(10)] },
      Boat { crew: "Old Marrow", anchorage: at(3, 3), needs: [:wreck, :islet(2)] },
    ],
    cast_limit: 10,
    solution: [at(-2, -1), at(1, 0), at(-2, -1), at(-2, -1), at(-2, -1), at(1, 0)],
  }
}

fn still_water() -> Level {
  soundings = """
         .. .. .. .. .. ..
        .. .. .. .. .. .. ..
       .. .. .. .. .. .. .. ..
      .. .. .. .. F1 c0 .. .. ..
     .. .. .. c0 r2 r2 R1 .. .. ..
    .. .. .. S1 r1 r2 r1 c0 .. .. ..
     .. .. .. r0 r1 r1 f0 .. .. ..
      .. .. .. .. r0 S1 .. .. ..
       .. .. .. .. .. .. .. ..
        .. .. .. .. .. .. ..
         .. .. .. .. .. ..
    """
  Level {
    title: "Still Water",
    story: "Close a ring of land, and the water inside it turns calm and green. Mind that you don't haul up the middle as well.",
    seabed: seabed_from(soundings),
    boats: [Boat { crew: "The Pearl Divers", anchorage: at(0, 6), needs: [:lagoon, :beach] }],
    cast_limit: 9,
    solution: [at(-3, 1), at(-3, 2), at(-2, 2), at(-1, 0), at(-1, 1)],
  }
}

fn high_pasture() -> Level {
  soundings = """
         .. .. .. .. .. ..
        .. .. .. .. .. .. ..
       .. .. f1 c1 .. .. .. ..
      .. .. c0 C1 f1 .. .. .. ..
     .. .. f1 c1 S1 .. r1 .. .. ..
    .. .. .. .. .. .. f1 c1 .. .. ..
     .. .. r0 r1 .. .. f1 .. .. ..
      .. .. r2 .. .. .. .. .. ..
       .. .. .. .. .. .. .. ..
        .. .. .. .. .. .. ..
         .. .. .. .. .. ..
    """
  Level {
    title: "High Pasture",
    story: "Goats like a hill, and a hill drags everything toward it. The hermit would rather not be dragged.",
    seabed: seabed_from(soundings),
    boats: [
      Boat {
        crew: "The Goatherds",
        anchorage: at(-6, 2),
        needs: [:hill(4), :timber(3), :room(14)],
      },
      Boat { crew: "Sister Whelk", anchorage: at(6, 0), needs: [:timber(1), :islet(2)] },
    ],
    cast_limit: 11,
    solution: [at(-1, -1), at(1, 1), at(-1, -1), at(1, 1), at(-1, -1), at(-1, -1), at(-1, -2)],
  }
}

fn the_narrows() -> Level {
  soundings = """
         .. .. .. .. .. ..
        .. .. .. .. .. .. ..
       .. .. .. .. .. .. .. ..
      .. .. f0 c1 r1 c1 .. .. ..
     .. .. .. c0 r3 r1 S1 .. .. ..
    .. .. S1 .. r1 r3 c1 .. w1 .. ..
     .. .. .. r0 r3 r1 .. .. .. ..
      .. f1 .. r2 r3 r2 .. .. ..
       .. .. .. .. .. .. .. ..
        .. .. .. .. .. .. ..
         .. .. .. .. .. ..
    """
  Level {
    title: "The Narrows",
    story: "Two banks lie either side of a rocky trench. Join them up, but leave some deep water for the ferry.",
    seabed: seabed_from(soundings),
    boats: [
      Boat { crew: "The Ferry Folk", anchorage: at(-2, 6), needs: [:harbor, :timber(1), :wreck] },
      Boat { crew: "The Egg Pickers", anchorage: at(-6, 1), needs: [:cliff, :room(12)] },
    ],
    cast_limit: 10,
    solution: [at(-3, 0), at(2, -1), at(-3, 0), at(2, -1), at(2, -1)],
  }
}

fn fire_under_water() -> Level {
  soundings = """
         .. .. .. .. .. ..
        .. .. .. .. .. .. ..
       .. .. .. f1 c1 .. .. ..
      .. .. c1 R1 R2 r0 f1 .. ..
     .. .. f0 R1 r3 r3 R1 c1 .. ..
    .. .. .. r0 r3 r3 r3 R1 r1 .. ..
     .. .. s0 R1 r3 r3 r0 r3 r0 ..
      .. .. .. c0 R1 r1 r1 r3 ..
       .. w1 .. .. .. .. .. ..
        .. .. .. .. .. .. ..
         .. .. .. .. .. ..
    """
  Level {
    title: "Fire Under Water",
    story: "An old volcano sleeps here, with a crater that's nearly whole. Three boats have their eyes on it.",
    seabed: seabed_from(soundings),
    boats: [
      Boat { crew: "The Eel Keepers", anchorage: at(-6, 3), needs: [:lagoon, :timber(1)] },
      Boat { crew: "The Stargazers", anchorage: at(6, -3), needs: [:cliff, :hill(3)] },
      Boat { crew: "The Whalers", anchorage: at(0, 6), needs: [:harbor, :room(6)] },
    ],
    cast_limit: 11,
    solution: [at(-2, 1), at(-2, 1), at(-2, -1), at(-3, 1), at(-3, 0), at(-1, 0)],
  }
}

fn somewhere_to_sit() -> Level {
  soundings = """
         .. .. .. .. .. ..
        .. .. .. .. .. .. ..
       .. .. .. .. f1 .. .. ..
      .. .. c0 f0 c0 c0 f1 .. ..
     .. .. S1 r2 r0 C1 .. .. .. ..
    .. .. .. r0 r2 c0 f0 .. .. .. ..
     .. w1 .. r0 c0 r0 .. .. r1 ..
      .. .. .. r1 r3 r1 .. r0 ..
       .. .. .. .. r3 .. .. ..
        .. .. .. .. .. .. ..
         .. .. .. .. .. ..
    """
  Level {
    title: "Somewhere to Sit",
    story: "Only four boats are left, and the first carries Ummock's own kettle and blankets. A giant needs a very large chair.",
    seabed: seabed_from(soundings),
    boats: [
      Boat {
        crew: "Ummock's Luggage",
        anchorage: at(-6, 2),
        needs: [:hill(5), :room(20), :timber(3)],
      },
      Boat { crew: "The Bathers", anchorage: at(-5, 6), needs: [:lagoon, :beach] },
      Boat { crew: "The Pilots", anchorage: at(0, 6), needs: [:harbor, :room(5)] },
      Boat { crew: "The Bell Ringer", anchorage: at(6, 0), needs: [:cliff, :islet(2)] },
    ],
    cast_limit: 16,
    is_finale: true,
    solution: [
      at(-1, -2), at(1, -1), at(1, -1), at(1, -1), at(1, -1), at(-1, 3), at(-1, 3), at(-1, 3),
      at(-2, 0), at(-1, 3),
    ],
  }
}
