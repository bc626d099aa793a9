// Every network that the street map allows. A town's drains are drawn from it, all equally likely.
import ./network { Network, Pipes }
import ./street { Street, street_count }

pub type Atlas { pub readonly networks: List<Network> }

// This takes some tens of milliseconds, so main does it once. As a constant it would slow each
// build.
pub fn Atlas.new() -> Atlas {
  var networks = List<Network>(), pipes: Pipes = [:outfall; street_count]
  lay_pipes(Street.all.map(street => street.neighbors()), edit pipes, 0, edit networks)
  Atlas { networks }
}

// Adds every way to finish `pipes`, given the first `laid` of them.
// allow(may-not-terminate): each call lays one more street's pipe, and stops after the last.
fn lay_pipes(
  neighbors: [List<Street>],
  edit pipes: Pipes,
  laid: Int,
  edit networks: List<Network>,
) {
  street = Street.all.get(laid)
    else return networks.push(Network.of(pipes) else panic("no pipe that closes a loop is laid"))

  if street == :outfall {
    return lay_pipes(neighbors, edit pipes, laid + 1, edit networks)
  }

  for next in neighbors[laid] {
    var end = next
    while Int(end) < laid and end != :outfall { end = pipes[Int(end)] }
    if end == street { continue }

    pipes[laid] = next
    lay_pipes(neighbors, edit pipes, laid + 1, edit networks)
  }
}

pub fn Atlas.draw(self) -> Network { @networks[Random.below(@networks.size)] }

// By Kirchhoff's theorem, a grid of 4 by 4 has 100,352 spanning trees.
test "the atlas has every network once" {
  atlas = Atlas()
  different = Set.of(atlas.networks.map(network => Street.all.filter_map(at => network.next(at))))
  expect atlas.networks.size == 100_352 and different.size == 100_352
}
