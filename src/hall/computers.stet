// Has each computer move when it's due.
part of hall

const computer_is_due = tasks.Notify.new()

fn Hall.towns_with_computer_due(self) -> List<Name> {
  @towns.keys_where((_, each) => each.is_computer_due())
}

fn Hall.situation(self, name: Name) -> Situation? { @towns.get(name)?.situation() }

// The game may have changed or gone while the computer was thinking. Its move is then dropped, and
// it thinks again if it's still due.
fn Hall.play_computer(edit self, edit tx: Tx, name: Name, seen: Situation, move: Move) {
  if @situation(name) != seen { return }

  letters = @towns.at_to_edit(name).play_computer(@atlas.value, move, Clock.monotonic())
  @deliver(edit tx, name, letters)
}

// Moves the computers until the server stops. Towns take turns, one move at a time, and connections
// are served between any two moves, so final reports can't pile up ahead of them.
pub fn run_computers() {
  while tasks.may_wait() and computer_is_due.wait_until(forever, () => {
    not shared_state.read(Shared, state => state.towns_with_computer_due()).is_empty()
  }) {
    for name in shared_state.read(Shared, state => state.towns_with_computer_due()) {
      move_computer(name)
    }
  }
}

// The thinking is done on another thread, so it holds nobody up.
fn move_computer(name: Name) {
  seen = shared_state.read(Shared, state => state.situation(name)) else return
  atlas = shared_state.read(Shared, state => copy state.atlas)
  has_finished = attempt("a computer couldn't move, so it passes", () => {
    luck = Random.below(Int.max_value())  // A fresh draw, so that nobody can work out a pour.
    move = cores.compute(() => seen.choose(atlas.value, luck)) else return
    shared_state.change(Shared, (state, tx) => state.play_computer(edit tx, name, seen, move))
  })

  if not has_finished { pass_computer(name, seen) }
}

// Only a bug leads here. No timeout would move the game on, so this has to.
fn pass_computer(name: Name, seen: Situation) {
  has_passed = attempt("a computer couldn't pass", () => {
    shared_state.change(Shared, (state, tx) => state.play_computer(edit tx, name, seen, :pass))
  })

  // It's still due, and would be tried again at once.
  if not has_passed { _ = tasks.sleep(250ms) }
}
