// The least stake that a reader of the quote would expect to win something, if there is one.
fn least_stake_promised(text: Str) -> Int? {
  if text.ends_with("would earn nothing.") or text.ends_with("would win 0.") { return none }
  warning = text.cut_text(" A stake under ").1 else return 1
  warning.strip_suffix(" would win nothing.")?.to_int() else panic("the warning ends the quote")
}

// Small counts often give odds at which a stake only just wins.
test "a quote tells of every stake whether a right claim would win anything" (
  in_favor: u8,
  against: u8,
) {
  odds = Odds { in_favor: Int(in_favor) + 1, against: Int(against) }
  text = quote(Route { from: :abbey, through: :baker }, odds)
  promised = least_stake_promised(text)
  for stake in 1..=max_stake {
    expect (odds.prize(stake) > 0) == (promised is some(least) and stake >= least)
  }

  expect text.contains("A stake under") == (odds.prize(1) == 0 and odds.prize(max_stake) > 0)
}
