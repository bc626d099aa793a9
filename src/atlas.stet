// Every network that the street map allows. A town's drains are drawn from it, all equally likely.
import ./network { Network, Pipes, flows }
import ./street { Street, street_count }

pub type Atlas { pub readonly networks: List<Network> }
  // Each network is here exactly once.
  claim every network: Network { @networks.has(network) }
  claim @networks.all_distinct(network => network)

// This takes some tens of milliseconds, so main does it once. As a constant it would slow each
// build.
pub fn Atlas.new() -> Atlas {
  claim terminates

  var networks = List<Network>(), pipes: Pipes = [:outfall; street_count]
  lay_pipes(Street.all.map(street => street.neighbors()), pipes, 0, edit networks)
  Atlas { networks }
}

// Whether the network has the first `laid` of these pipes.
spec fn begins_with(network: Network, pipes: Pipes, laid: Int) -> Bool {
  every at in 0..street_count { at >= laid or network.pipes[at] == pipes[at] }
}

// Adds every way to finish `pipes`, given the first `laid` of them.
fn lay_pipes(neighbors: [List<Street>], pipes: Pipes, laid: Int, edit networks: List<Network>) {
  proved require neighbors.size == street_count and 0 <= laid <= street_count
  proved require every street: Street { neighbors[Int(street)] == street.neighbors() }
  proved require pipes[Int(Street.outfall)] == :outfall
  proved require networks.all_distinct(each => each)
  proved require every each in networks { not begins_with(each, pipes, laid) }
  decreases street_count - laid
  claim networks.all_distinct(each => each)
  claim every each: Network {
    networks.has(each) == ((old networks).has(each) or begins_with(each, pipes, laid))
  }

  street = Street.all.get(laid) else {
    whole = Network.of(pipes) else panic("no pipe that closes a loop is laid")
    prove every each: Network {
      if begins_with(each, pipes, laid) { each == whole }
    } by {
      network.pipes_decide_the_network(each, whole)
    }

    return networks.push(whole)
  }

  if street == :outfall { return lay_pipes(neighbors, pipes, laid + 1, edit networks) }

  for tried, next in neighbors[laid] {
    invariant networks.all_distinct(each => each)
    invariant every each: Network {
      networks.has(each)
        == ((old networks).has(each)
          or (begins_with(each, pipes, laid) and neighbors[laid][..tried].has(each.pipes[laid])))
    }

    if follow(pipes, laid, next) == street {
      prove every each: Network {
        if begins_with(each, pipes, laid) { each.pipes[laid] != next }
      } by {
        network.water_never_comes_back(each, street)
      }

      continue
    }

    var longer = pipes
    longer[laid] = next
    prove every each: Network {
      begins_with(each, longer, laid + 1)
        == (begins_with(each, pipes, laid) and each.pipes[laid] == next)
    }

    lay_pipes(neighbors, longer, laid + 1, edit networks)
  }
}

// Where the first `laid` pipes take water from this street. They have no loop, so it can't pass
// through more than all of them.
fn follow(pipes: Pipes, laid: Int, from: Street) -> Street {
  claim every each: Network {
    if begins_with(each, pipes, laid) { flows(each, from, result) }
  }

  var end = from
  for _ in 0..laid {
    invariant every each: Network {
      if begins_with(each, pipes, laid) { flows(each, from, end) }
    }

    if Int(end) >= laid or end == :outfall { break }
    prove every each: Network {
      if begins_with(each, pipes, laid) { flows(each, from, pipes[Int(end)]) }
    } by {
      network.routes_join_up(each, from, end, pipes[Int(end)])
    }

    end = pipes[Int(end)]
  }

  end
}

// The odds are fair only if every network is equally likely.
pub fn Atlas.draw(self) -> Network {
  claim Random.below.calls.size == 1
  claim any Random.below(count) returned at { count == @networks.size and result == @networks[at] }

  @networks[Random.below(@networks.size)]
}

// By Kirchhoff's theorem, a grid of 4 by 4 has 100,352 spanning trees.
test "the atlas has every network once" {
  atlas = Atlas()
  different = Set.of(atlas.networks.map(network => Street.all.filter_map(at => network.next(at))))
  expect atlas.networks.size == 100_352 and different.size == 100_352
}
