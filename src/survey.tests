import ./samples { ready_atlas, sample_network }

// Ann is blue, between two computers.
fn between_computers(now: MonotonicTime) -> Survey {
  names = Names.of_pairs([(:red, "yan"), (:blue, "ann"), (:green, "zed")])
  computers = Computers.of_pairs([(:red, :novice), (:green, :expert)])
  Survey(Game(sample_network(), [], [:red, :blue, :green]), names, computers, now)
}

test "a computer that's kept waiting never runs out of time, and doesn't shield a late person" {
  dawn = Clock.monotonic()
  var survey = between_computers(dawn)
  expect survey.hurry(ready_atlas, 1s, dawn + 1s) == [:to_all("ann (blue) runs out of time.")]
  expect survey.hurry(ready_atlas, 1s, dawn + 9h) == []

  for color in [Color.red, :green] {
    _ = survey.play(ready_atlas, color, :pour(:abbey), dawn + 9h)
  }

  expect survey.hurry(ready_atlas, 1s, dawn + 18h) == [] and survey.computer_due() == :red
}

test "a person's time starts when the computer has moved, however long that took" {
  dawn = Clock.monotonic()
  var survey = between_computers(dawn)
  for color in [Color.red, :blue, :green] { _ = survey.play(ready_atlas, color, :pass, dawn) }

  _ = survey.play(ready_atlas, :red, :pass, dawn + 1h)
  expect survey.late_person(1s, dawn + 1h + 999ms) is none
  expect survey.late_person(1s, dawn + 1h + 1s) == :blue
}
