import ./samples { sample_network, sample_pipes }

test "a street drains through just the streets on its way to the outfall" {
  network = sample_network()
  expect Street.all.filter(at => network.drains_through(:abbey, at))
    == [:abbey, :baker, :forge, :grove, :king, :outfall]
  expect Street.all.filter(at => network.drains_through(at, :market)) == [:ivy, :jetty, :market]
}

test "a loop, a dead end or a pipe between distant streets isn't a network" {
  var pipes = sample_pipes()
  pipes[Int(Street.forge)] = each(Street.baker, :forge, :pump)
  expect Network.of(pipes) is none
}
