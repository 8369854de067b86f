// Counts where the snow is.
import ./flake { Flake }
import ./grid
import ./snow { Snow }

pub table Place | label: Str {
  adrift        | "Adrift"
  buildings     | "On the buildings"
  streets       | "In the streets"
  glass         | "On the glass"
}

pub data Census { counts: [Int; 4] = [0; 4] }

pub fn Census.of(snow: Snow) -> Census {
  claim result.counts.sum() == snow.flakes.size

  var counts = [0; 4]
  for flake in snow.flakes { counts[Int(place_of(flake, snow))] += 1 }

  Census { counts }
}

pub fn Census.count(self, place: Place) -> Int { @counts[Int(place)] }

// A settled flake belongs to whatever is at the bottom of its drift.
fn place_of(flake: Flake, snow: Snow) -> Place {
  rest = flake.rest else return :adrift
  floor = snow.terrain.first_wall(flake.cell, rest.bed)
  if not floor.is_in_glass() {
    :glass
  } else if floor.row >= grid.ground_row {
    :streets
  } else {
    :buildings
  }
}
