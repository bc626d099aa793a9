import ./samples { ready_atlas }

fn right(from: Street, through: Street) -> Finding {
  Finding { route: Route { from, through }, is_true: true }
}

fn wrong(from: Street, through: Street) -> Finding {
  Finding { route: Route { from, through }, is_true: false }
}

fn prize_after(findings: [Finding], from: Street, through: Street) -> Int {
  Odds.of(ready_atlas, findings, Route { from, through }).prize(10)
}

test "a claim that follows earns nothing, however it follows" {
  chain = [right(:abbey, :forge), right(:forge, :king)]
  expect prize_after(chain, :abbey, :forge) == 0
  expect prize_after(chain, :abbey, :king) == 0
  expect prize_after([], :dyers, :outfall) == 0
  expect prize_after([], :dyers, :dyers) == 0

  // Grove and King are both on Abbey's one path, so one of them drains through the other.
  fork = [right(:abbey, :grove), right(:abbey, :king), wrong(:king, :grove)]
  expect prize_after(fork, :grove, :king) == 0

  // A corner has only two ways out.
  expect prize_after([wrong(:abbey, :baker)], :abbey, :elder) == 0
}

test "a claim that doesn't follow still pays" {
  expect prize_after([], :abbey, :forge) > 0
  expect prize_after([right(:abbey, :king)], :abbey, :forge) > 0
  expect prize_after([right(:abbey, :forge)], :forge, :king) > 0
}

test "only the networks that fit are counted" {
  at_first = Odds.of(ready_atlas, [], Route { from: :abbey, through: :forge })
  expect at_first.in_favor + at_first.against == 100_352

  backwards = Odds.of(ready_atlas, [right(:abbey, :forge)], Route { from: :forge, through: :abbey })
  expect backwards == Odds { in_favor: 0, against: at_first.in_favor }
}

test "a prize is fair odds, rounded down, up to five to one" {
  expect Odds { in_favor: 1, against: 1 }.prize(7) == 7
  expect Odds { in_favor: 3, against: 1 }.prize(10) == 3
  expect Odds { in_favor: 2, against: 9 }.prize(10) == 45
  expect Odds { in_favor: 1, against: 99 }.prize(10) == 50
}

test "a census counts each route as a quote does" {
  findings = [right(:abbey, :forge), wrong(:pump, :lamb)]
  var census = network.Census()
  for each in ready_atlas.networks {
    if findings.all(finding => finding.is_true_of(each)) { census.add(each) }
  }

  for from in Street.all {
    for through in Street.all {
      odds = Odds.of(ready_atlas, findings, Route { from, through })
      expect (census.count(from, through), census.total)
        == (odds.in_favor, odds.in_favor + odds.against)
    }
  }
}
