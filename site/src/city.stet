// Grows a city from its name.
import fnv
import ./buildings { Kind, Lot }
import ./dice { Dice }
import ./grid { middle }
import ./names { name_key }
import ./part { Part }

// No building stands further than this from the middle, which leaves a gap beside the glass.
const city_limit = 188

const towers = [Kind.skyscraper, Kind.needle, Kind.clock_tower, Kind.cathedral]

const landmarks = [
  Kind.skyscraper,
  Kind.clock_tower,
  Kind.domed_hall,
  Kind.cathedral,
  Kind.pagoda,
  Kind.offices,
]

const low_kinds = [Kind.apartments, Kind.canal_house, Kind.cottage, Kind.fir]

// `kinds` lists the buildings from west to east.
pub data City { seed: u32, kinds: List<Kind>, parts: List<Part> }

data Site { kind: Kind, lot: Lot }

pub fn City.new(name: Str) -> City { grow(fnv.hash_32(name_key(name))) }

pub proof fn same_name_gives_same_city(first: Str, second: Str) {
  claim if name_key(first) == name_key(second) { identical(City(first), City(second)) }
}

// Lists the buildings in words, as in "a fir, a pagoda and offices".
pub fn City.description(self) -> Text {
  last = @kinds.last() else return ""
  others = @kinds[..@kinds.size - 1].map(kind => kind.label).join(", ")
  if others.is_empty() { last.label } else { "{others} and {last.label}" }
}

// A tower goes up near the middle, and the rest of the city spreads out on each side of it.
fn grow(seed: u32) -> City {
  var dice = Dice(seed)
  kind = dice.pick(towers)
  lot = Lot {
    column: middle + dice.between(-60, 60),
    half_width: dice.between(kind.narrowest, kind.widest),
    height: dice.between(205, 245),
  }

  var sites: List<Site> = [Site { kind, lot }]
  for direction in [-1, 1] { spread(edit sites, lot, direction, edit dice) }
  sites.sort_by(site => site.lot.column)

  var parts = List<Part>(), tint = 0
  for site in sites {
    tint += dice.between(1, 3)
    parts.append(buildings.build(site.kind, site.lot, tint, edit dice))
  }

  City { seed, kinds: sites.map(site => site.kind), parts }
}

// Adds a street and then a building, over and over, until there's no room for any kind.
fn spread(edit sites: List<Site>, from: Lot, direction: Int, edit dice: Dice) {
  var reach = (from.column - middle) * direction + from.half_width
  var is_after_landmark = true
  loop {
    reach += dice.between(8, 15)
    room = city_limit - reach
    wants_landmark = room > 60 and dice.chance(if is_after_landmark { 45 } else { 90 })
    choices = kinds_that_fit(room, wants_landmark, sites)
    if choices.is_empty() { return }

    kind = dice.pick(choices)
    half_width = dice.between(kind.narrowest, min(kind.widest, room / 2))
    height = dice.between(135, 150 + min(room / 3, 55))
    column = middle + (reach + half_width) * direction
    sites.push(Site { kind, lot: Lot { column, half_width, height } })
    reach += 2 * half_width
    is_after_landmark = wants_landmark
  }
}

// A city has at most one of each landmark, and no two neighbors are alike.
fn kinds_that_fit(room: Int, wants_landmark: Bool, sites: [Site]) -> List<Kind> {
  unused =
    landmarks.filter(kind => 2 * kind.narrowest <= room and sites.all(site => site.kind != kind))
  if wants_landmark and not unused.is_empty() { return unused }
  low_kinds.filter(kind => 2 * kind.narrowest <= room and sites.last()?.kind != kind)
}
