import sim
import ./samples { ready_atlas }

// Ann founds soke, hires zed and starts.
fn Hall.found_town(edit self, edit tx: Tx, skill: command.Skill) -> ClientId {
  ann = @connect()
  @join(edit tx, ann, "soke", "ann")
  @carry_out(edit tx, ann, :hire("zed", skill))
  @carry_out(edit tx, ann, :start)
  _ = @take_outbox(ann)
  ann
}

test "a move that was chosen for a game that has gone isn't played in the next" {
  var state = Hall { atlas: Frozen.of(ready_atlas) }, tx = Tx.for_test()
  first = state.found_town(edit tx, :expert)
  seen = state.situation("soke") else panic("zed is due")
  state.leave(edit tx, first)
  state.play_computer(edit tx, "soke", seen, :pour(:abbey))
  expect state.towns.is_empty()

  second = state.found_town(edit tx, :novice)
  state.play_computer(edit tx, "soke", seen, :pour(:abbey))
  expect not state.has_output(second) and state.towns_with_computer_due() == ["soke"]
}

// This stands in for a bug in a computer's thinking.
shared type BrokenRandom {}

BrokenRandom is Random {
  fn below(self, _n: Int) -> Int { panic("it's broken") }
  forward bytes
}

test "a computer whose thinking panics passes, and doesn't stall its game"
    with Shared = new(ready_atlas) {
  ann = shared_state.change(Shared, (state, tx) => state.found_town(edit tx, :novice))
  sim.allow_panics(1)
  with Random = BrokenRandom {} { _ = tasks.within(1s, run_computers) }
  outbox = shared_state.change(Shared, (state, _) => state.take_outbox(ann))
  expect outbox.text == "zed (blue) passes.\n"
}
