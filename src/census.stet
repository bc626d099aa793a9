// The odds of every route at once, which a computer needs to compare all its moves.
part of network

// Counts the networks that have each route. Asking each network about all 256 routes would take ten
// times as long, so this only counts how often each byte of `downstream` has each value.
pub type Census {
  pub readonly total: Size = 0,
  tallies: [[Tally; 2]; street_count] = [[[0; 256]; 2]; street_count],
}

type Tally = [Size; 256]
type Bit = Int where 0 <= it < 8

// How many of the networks that were counted have this route.
pub spec fn counted(census: Census, from: Street, through: Street) -> Int {
  with_bit(census.tallies[Int(from)][Int(through) / 8], Int(through) % 8, 256)
}

fn has_bit(byte: u8, bit: Bit) -> Bool { ((byte >> bit) & 1) == 1 }

fn byte_of(streets: Streets, half: Int) -> u8 {
  if half == 0 { u8(streets & 255) } else { u8(streets >> 8) }
}

pub fn Census.new() -> Census {
  claim result.total == 0
  claim every from: Street {
    every through: Street { counted(result, from, through) == 0 }
  }

  Census {}
}

pub fn Census.add(edit self, network: Network) {
  claim @total == old @total + 1
  claim every from: Street {
    every through: Street {
      counted(self, from, through)
        == counted(old self, from, through) + if flows(network, from, through) { 1 } else { 0 }
    }
  } by {
    spec (at, half) = (Int(from), Int(through) / 8)
    spec byte = byte_of(network.downstream[at], half)
    downstream_is_right(network, from, through)
    finding_a_street(network.downstream[at], through)
    counting_a_byte((old @tallies)[at][half], @tallies[at][half], byte, Int(through) % 8, 256)
  }

  @total += 1
  for at, streets in network.downstream {
    @tallies[at][0][byte_of(streets, 0)] += 1
    @tallies[at][1][byte_of(streets, 1)] += 1
  }
}

pub fn Census.count(self, from: Street, through: Street) -> Size {
  claim result == counted(self, from, through)

  tally = @tallies[Int(from)][Int(through) / 8]
  var count: Size = 0
  for byte, times in tally {
    if has_bit(u8(byte), Int(through) % 8) { count += times }
  }

  count
}

// How often a byte below `end` was counted that has this bit.
spec fn with_bit(tally: Tally, bit: Bit, end: Int) -> Int {
  decreases end
  claim result >= 0

  if not (0 < end <= 256) { return 0 }
  with_bit(tally, bit, end - 1) + if has_bit(u8(end - 1), bit) { tally[end - 1] } else { 0 }
}

proof fn counting_a_byte(before: Tally, after: Tally, byte: u8, bit: Bit, end: Int) {
  require 0 <= end <= 256
  require every at in 0..256 {
    after[at] == before[at] + if at == byte { 1 } else { 0 }
  }

  decreases end
  claim with_bit(after, bit, end)
    == with_bit(before, bit, end) + if byte < end and has_bit(byte, bit) { 1 } else { 0 }

  if end > 0 { counting_a_byte(before, after, byte, bit, end - 1) }
}

proof fn finding_a_street(streets: Streets, street: Street) {
  claim has(streets, street) == has_bit(byte_of(streets, Int(street) / 8), Int(street) % 8)
}
