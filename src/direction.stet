// The two ways to read a pairing's map, so that whatever works both ways is written once.
import ./state { Pairing }
import ./stretches { Stretch }
import ./time_map { Conversion, TimeMap }
import ./version { Version }

pub type Direction = to_export | to_original

// The version that a time is converted from.
pub fn Direction.source(self, pairing: Pairing) -> read Version {
  match self {
    :to_export => pairing.original
    :to_original => pairing.export
  }
}

// The version that a time is converted to.
pub fn Direction.target(self, pairing: Pairing) -> read Version {
  match self {
    :to_export => pairing.export
    :to_original => pairing.original
  }
}

pub fn Direction.convert(self, map: TimeMap, second: Int) -> Conversion {
  match self {
    :to_export => map.to_export(second)
    :to_original => map.to_original(second)
  }
}

// The stretches of the source.
pub fn Direction.stretches(self, map: TimeMap, pairing: Pairing) -> List<Stretch> {
  match self {
    :to_export => stretches.of_original(map, pairing.original, pairing.export)
    :to_original => stretches.of_export(map, pairing.original, pairing.export)
  }
}

pub spec fn Direction.reversed(self) -> Direction {
  match self {
    :to_export => :to_original
    :to_original => :to_export
  }
}

// The claims in maps.stet share those methods with the code, so they wouldn't notice a swap.
pub proof fn are_not_swapped(pairing: Pairing, map: TimeMap, second: Int) {
  spec there = Direction.to_export
  claim there.source(pairing) == pairing.original and there.target(pairing) == pairing.export
  claim there.convert(map, second) == map.to_export(second)
  claim if there.stretches(map, pairing) returns all {
    all == stretches.of_original(map, pairing.original, pairing.export)
  }

  spec back = Direction.to_original
  claim back.source(pairing) == pairing.export and back.target(pairing) == pairing.original
  claim back.convert(map, second) == map.to_original(second)
  claim if back.stretches(map, pairing) returns all {
    all == stretches.of_export(map, pairing.original, pairing.export)
  }
}
