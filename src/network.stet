// One way that a town's drains could be laid: a tree whose root is the outfall.
part census

import ./street { Street, street_count }

// The street that each street's drain leads to. The outfall's own entry is the outfall.
pub type Pipes = [Street; street_count]

// A set of streets, with a bit for each. Counting odds asks each of 100,000 networks about several
// routes, so the answers are worked out in advance.
type Streets = u16

fn only(street: Street) -> Streets { u16(1) << Int(street) }

fn has(streets: Streets, street: Street) -> Bool { (streets & only(street)) != 0 }

pub type Network {
  pub readonly pipes: Pipes,
  depth: [u8; street_count],
  downstream: [Streets; street_count],
}
  claim every street: Street { is_sound_at(@pipes, @depth, @downstream, street) }

// Each drain leads to a neighbor that's one step nearer the outfall, so there can't be a loop.
fn is_sound_at(
  pipes: Pipes,
  depth: [u8; street_count],
  downstream: [Streets; street_count],
  street: Street,
) -> Bool {
  (at, next) = (Int(street), Int(pipes[Int(street)]))
  if street == :outfall {
    return pipes[at] == :outfall and depth[at] == 0 and downstream[at] == only(street)
  }

  street.is_beside(pipes[at])
    and Int(depth[at]) == Int(depth[next]) + 1
    and downstream[at] == (only(street) | downstream[next])
}

// Returns none if the pipes have a loop, or join streets that aren't neighbors.
pub fn Network.of(pipes: Pipes) -> Network? {
  claim if result is some(network) { network.pipes == pipes }

  var depth: [u8; street_count] = [0; street_count]
  var downstream: [Streets; street_count] = [0; street_count]
  for from in Street.all {
    var at = from, steps: u8 = 0, passed = only(from)
    while at != :outfall and steps < street_count {
      at = pipes[Int(at)]
      steps += 1
      passed |= only(at)
    }

    depth[Int(from)] = steps
    downstream[Int(from)] = passed
  }

  if not Street.all.all(street => is_sound_at(pipes, depth, downstream, street)) { return none }
  Network { pipes, depth, downstream }
}

// The one street that this street's drain leads to. Only the outfall has none.
pub fn Network.next(self, street: Street) -> Street? {
  claim (result is none) == (street == :outfall)
  claim if result is some(next) { street.is_beside(next) }

  if street == :outfall { none } else { @pipes[Int(street)] }
}

// One street's drain, and the street that it leads straight into.
pub data Link { from: Street, to: Street }

pub fn Link.is_in(self, network: Network) -> Bool { network.next(@from) == @to }

pub fn Network.links(self) -> List<Link> {
  claim every link: Link { result.has(link) == link.is_in(self) }
  claim result.all_distinct(link => link)

  Street.all.filter(from => from != :outfall).map(from => Link { from, to: @pipes[Int(from)] })
}

// Whether water that starts at `from`, and follows the pipes, is ever at `through`.
pub spec fn flows(network: Network, from: Street, through: Street) -> Bool {
  decreases network.depth[Int(from)]

  from == through or (from != :outfall and flows(network, network.pipes[Int(from)], through))
}

// A street counts as draining through itself.
pub fn Network.drains_through(self, from: Street, through: Street) -> Bool {
  claim result == flows(self, from, through)

  proof downstream_is_right(self, from, through)
  has(@downstream[Int(from)], through)
}

proof fn downstream_is_right(network: Network, from: Street, through: Street) {
  decreases network.depth[Int(from)]
  claim has(network.downstream[Int(from)], through) == flows(network, from, through)

  spec next = network.pipes[Int(from)]
  adding_a_street(network.downstream[Int(next)], from, through)
  if from != :outfall { downstream_is_right(network, next, through) }
}

proof fn adding_a_street(streets: Streets, added: Street, street: Street) {
  claim has(only(added), street) == (street == added)
  claim has(only(added) | streets, street) == (has(only(added), street) or has(streets, street))
}

// Routes that a network must have, and routes that it must lack. It takes the same time to try a
// network against any number of them.
pub type Sieve { required: [Streets; street_count], forbidden: [Streets; street_count] }

pub fn Sieve.new() -> Sieve {
  claim every network: Network { result.passes(network) }

  Sieve { required: [0; street_count], forbidden: [0; street_count] }
}

pub fn Sieve.add(edit self, from: Street, through: Street, is_required: Bool) {
  claim every network: Network {
    @passes(network)
      == ((old self).passes(network) and flows(network, from, through) == is_required)
  }

  at = Int(from)
  prove every network: Network {
    has(network.downstream[at], through) == flows(network, from, through)
  } by {
    downstream_is_right(network, from, through)
  }

  if is_required { @required[at] |= only(through) } else { @forbidden[at] |= only(through) }
}

pub fn Sieve.passes(self, network: Network) -> Bool {
  claim result == every at in 0..street_count { @faults(network, at) == 0 }

  var faults: Streets = 0
  for at in 0..street_count { faults |= @faults(network, at) }

  faults == 0
}

// The streets that water from this position ought to pass and doesn't, or passes and oughtn't.
fn Sieve.faults(self, network: Network, at: Int) -> Streets {
  (@required[at] & ~network.downstream[at]) | (@forbidden[at] & network.downstream[at])
}

// Where a dye did and didn't show, for someone who doesn't know where it was poured.
pub type Trail { seen: Streets = 0, missed: Streets = 0 }

// Whether dye that was poured at `from` would leave this trail.
pub spec fn leaves(network: Network, from: Street, trail: Trail) -> Bool {
  path = network.downstream[Int(from)]
  (path & trail.seen) == trail.seen and (path & trail.missed) == 0
}

pub fn Trail.new() -> Trail {
  claim every network: Network {
    every from: Street { leaves(network, from, result) }
  }

  Trail {}
}

pub fn Trail.add(edit self, street: Street, is_seen: Bool) {
  claim every network: Network {
    every from: Street {
      leaves(network, from, self)
        == (leaves(network, from, old self) and flows(network, from, street) == is_seen)
    }
  } by {
    downstream_is_right(network, from, street)
  }

  if is_seen { @seen |= only(street) } else { @missed |= only(street) }
}

// Whether dye from any street of the network would leave this trail.
pub fn Trail.fits(self, network: Network) -> Bool {
  claim result == any from: Street { leaves(network, from, self) }

  network.downstream.any(path => (path & @seen) == @seen and (path & @missed) == 0)
}

// With `next`, which gives each street one way out, these two lemmas say that every drain reaches
// the outfall by exactly one path.
pub proof fn every_drain_reaches_the_outfall(network: Network, from: Street) {
  decreases network.depth[Int(from)]
  claim flows(network, from, :outfall)

  if from != :outfall {
    every_drain_reaches_the_outfall(network, network.pipes[Int(from)])
  }
}

pub proof fn water_never_comes_back(network: Network, from: Street) {
  claim if network.next(from) is some(next) { not flows(network, next, from) }

  water_runs_downhill(network, network.pipes[Int(from)], from)
}

proof fn water_runs_downhill(network: Network, from: Street, through: Street) {
  decreases network.depth[Int(from)]
  claim if flows(network, from, through) { network.depth[Int(through)] <= network.depth[Int(from)] }

  if from != :outfall {
    water_runs_downhill(network, network.pipes[Int(from)], through)
  }
}

pub proof fn routes_join_up(network: Network, from: Street, middle: Street, end: Street) {
  decreases network.depth[Int(from)]
  claim if flows(network, from, middle) and flows(network, middle, end) {
    flows(network, from, end)
  }

  if from != :outfall {
    routes_join_up(network, network.pipes[Int(from)], middle, end)
  }
}

// The other fields are only worked out from the pipes.
pub proof fn pipes_decide_the_network(one: Network, other: Network) {
  require one.pipes == other.pipes
  claim one == other

  prove every at in 0..street_count {
    one.depth[at] == other.depth[at] and one.downstream[at] == other.downstream[at]
  } by {
    pipes_decide_the_path(one, other, Street.all[at])
  }
}

proof fn pipes_decide_the_path(one: Network, other: Network, from: Street) {
  require one.pipes == other.pipes
  decreases one.depth[Int(from)]
  claim one.depth[Int(from)] == other.depth[Int(from)]
  claim one.downstream[Int(from)] == other.downstream[Int(from)]

  if from != :outfall { pipes_decide_the_path(one, other, one.pipes[Int(from)]) }
}
