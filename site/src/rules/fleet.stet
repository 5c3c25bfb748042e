// Which boats a player may put in a sea of their own.
import unicode
import ./boat { Boat }
import ./hex { Tile, is_rim }
import ./need { Need }

pub const most_boats = 4
pub const most_needs = 3
pub const longest_name = 30

// A sea's title or a crew's name. It's counted in code points, since what's seen as one character
// can be any number of bytes, and a link has only so much room.
pub type Name = Text where is_name(it)

pub fn is_name(text: Str) -> Bool {
  1 <= text.char_count() <= longest_name
    and not unicode.trim(text).is_empty()
    and not text.has('\n')
    and not text.has('\r')
}

// `most` is the largest number that a need of this kind can have, if it has one.
pub table NeedKind | most: Int? {
  beach            | none
  cliff            | none
  harbor           | none
  lagoon           | none
  wreck            | none
  timber           | 91
  hill             | 6
  room             | 91
  islet            | 91
}

pub table make_need(kind: NeedKind, number: Int) -> Need {
  :beach  | _ => :beach
  :cliff  | _ => :cliff
  :harbor | _ => :harbor
  :lagoon | _ => :lagoon
  :wreck  | _ => :wreck
  :timber | _ => :timber(number)
  :hill   | _ => :hill(number)
  :room   | _ => :room(number)
  :islet  | _ => :islet(number)
}

pub table parts_of(need: Need) -> (NeedKind, Int?) {
  :beach          => (:beach, none)
  :cliff          => (:cliff, none)
  :harbor         => (:harbor, none)
  :lagoon         => (:lagoon, none)
  :wreck          => (:wreck, none)
  :timber(number) => (:timber, number)
  :hill(number)   => (:hill, number)
  :room(number)   => (:room, number)
  :islet(number)  => (:islet, number)
}

pub proof fn parts_make_the_need(need: Need) {
  claim make_need(parts_of(need).0, parts_of(need).1 else 0) == need
}

// Why a boat can't be put in a sea. All but the last are flaws in the boat itself.
pub type Flaw = bad_name | off_the_rim | need_count | repeated_need | bad_number | fleet_is_full

pub table explain_flaw(flaw: Flaw) -> Str {
  :bad_name      => "A name has 1 to 30 characters."
  :off_the_rim   => "Boats wait on the outer ring."
  :need_count    => "A boat has one to three needs."
  :repeated_need => "A boat's needs have to be of different kinds."
  :bad_number    => "A hill's number is 1 to 6, and timber's, room's and quiet's are 1 to 91."
  :fleet_is_full => "A sea has room for only four boats."
}

pub fn flaw_in(boat: Boat) -> Flaw? {
  claim (result is none) == is_lawful_boat(boat)

  if not is_name(boat.crew) { return :bad_name }
  if not is_rim(boat.anchorage) { return :off_the_rim }
  if not 1 <= boat.needs.size <= most_needs { return :need_count }
  for i, need in boat.needs {
    (kind, number) = parts_of(need)
    if boat.needs[..i].any(earlier => parts_of(earlier).0 == kind) { return :repeated_need }
    if number is some(wanted) and kind.most is some(most) and not 1 <= wanted <= most {
      return :bad_number
    }
  }

  none
}

pub fn is_fleet(boats: [Boat]) -> Bool {
  claim result == is_lawful_fleet(boats)

  if boats.size > most_boats { return false }
  for i, boat in boats {
    if flaw_in(boat) is not none { return false }
    if boats[..i].any(earlier => earlier.anchorage == boat.anchorage) { return false }
  }

  true
}

const crews: List<Text> = ["The Netmenders", "The Potters", "The Fiddlers", "The Beekeepers"]

// A boat to start from, with a name that none of the others has.
pub fn default_boat(anchorage: Tile, others: [Boat]) -> Boat {
  require others.size < most_boats

  crew = crews.first_where(name => others.all(other => other.crew != name))
    else panic("There are as many names as boats.")
  Boat { crew, anchorage, needs: [:beach] }
}

// The rest is what the claims mean, with its own numbers.

pub spec fn is_lawful_fleet(boats: [Boat]) -> Bool {
  boats.size <= 4 and every i in 0..boats.size {
    is_lawful_boat(boats[i]) and every j in 0..i { boats[j].anchorage != boats[i].anchorage }
  }
}

pub spec fn is_lawful_boat(boat: Boat) -> Bool {
  is_name(boat.crew)
    and is_rim(boat.anchorage)
    and 1 <= boat.needs.size <= 3
    and every i in 0..boat.needs.size {
      is_in_range(boat.needs[i])
        and every j in 0..i { parts_of(boat.needs[j]).0 != parts_of(boat.needs[i]).0 }
    }
}

spec fn is_in_range(need: Need) -> Bool {
  match need {
    :hill(number) => 1 <= number <= 6
    :timber(number) | :room(number) | :islet(number) => 1 <= number <= 91
    else => true
  }
}
