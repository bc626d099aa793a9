// The street map, which every town shares. It's a square grid with one manhole in each street.

pub const grid_width = 4
pub const street_count = 16

// The rows of the map, from left to right and top to bottom. Each street has its own initial.
pub table Street | title: Str {
  abbey          | "Abbey"
  baker          | "Baker"
  cable          | "Cable"
  dyers          | "Dyers"
  elder          | "Elder"
  forge          | "Forge"
  grove          | "Grove"
  high           | "High"
  ivy            | "Ivy"
  jetty          | "Jetty"
  king           | "King"
  lamb           | "Lamb"
  market         | "Market"
  nettle         | "Nettle"
  outfall        | "Outfall"
  pump           | "Pump"
}

pub fn Street.row(self) -> Int { Int(self) / grid_width }

pub fn Street.column(self) -> Int { Int(self) % grid_width }

// A drain can only join streets that are side by side on the map.
pub fn Street.is_beside(self, other: Street) -> Bool {
  (@row() - other.row()).abs() + (@column() - other.column()).abs() == 1
}

pub fn Street.neighbors(self) -> List<Street> {
  claim every other: Street { result.has(other) == @is_beside(other) }
  claim result.all_distinct(other => other)

  Street.all.filter(other => @is_beside(other))
}

test "the map doesn't wrap around, and has no diagonals" {
  expect Street.all.size == street_count
  expect Street.dyers.neighbors() == [:cable, :high]
  expect Street.forge.neighbors() == [:baker, :elder, :grove, :jetty]
  expect Street.outfall.neighbors() == [:king, :nettle, :pump]
}
