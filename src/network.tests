import ./samples { sample_network, sample_pipes }

test "a street drains through just the streets on its way to the outfall" {
  network = sample_network()
  expect Street.all.filter(at => network.drains_through(:abbey, at))
    == [:abbey, :baker, :forge, :grove, :king, :outfall]
  expect Street.all.filter(at => network.drains_through(at, :market)) == [:ivy, :jetty, :market]
}

test "a loop, a dead end or a pipe between distant streets isn't a network" {
  var pipes = sample_pipes()
  pipes[Int(Street.forge)] = each(Street.baker, :forge, :pump)
  expect Network.of(pipes) is none
}

test "a trail fits if one path has all the streets where it showed, and none where it didn't" {
  (seen, missed, fits) = each(
    (Street.cable, Street.forge, true),
    (Street.cable, Street.dyers, true),
    (Street.cable, Street.king, false),
    (Street.ivy, Street.forge, false),
  )

  var trail = Trail()
  trail.add(:grove, true)
  trail.add(seen, true)
  trail.add(missed, false)
  expect trail.fits(sample_network()) == fits
}
