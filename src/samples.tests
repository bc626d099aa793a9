// The networks that tests in several modules use, and a way to trace them.
import ./atlas { Atlas }
import ./network { Network, Pipes }
import ./street { Street, street_count }

//   Abbey  > Baker    Cable   < Dyers
//              v        v
//   Elder  > Forge  > Grove     High
//                       v        v
//   Ivy    < Jetty    King    < Lamb
//     v                 v
//   Market > Nettle > Outfall < Pump
const sample_rows: [[Street; 4]; 4] = [
  [:baker, :forge, :grove, :cable],
  [:forge, :grove, :king, :lamb],
  [:market, :ivy, :outfall, :king],
  [:nettle, :outfall, :outfall, :outfall],
]

pub fn sample_pipes() -> Pipes {
  var pipes: Pipes = [:outfall; street_count]
  for street in Street.all {
    pipes[Int(street)] = sample_rows[street.row()][street.column()]
  }

  pipes
}

pub fn sample_network() -> Network {
  Network.of(sample_pipes()) else panic("the sample is a tree")
}

// A slow model of Network.drains_through. It follows the pipes one at a time, and shares nothing
// with the code that it checks.
pub fn is_on_path(network: Network, from: Street, through: Street) -> Bool {
  from == through or (network.next(from) is some(next) and is_on_path(network, next, through))
}

// The build works this out once, so that a test needn't. Only those of Atlas.new and main list the
// networks for themselves.
pub const ready_atlas: Atlas = Atlas()
