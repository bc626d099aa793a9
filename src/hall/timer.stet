// The timer, which passes for late players and looks for silent ones.
part of hall

pub fn Hall.late_towns(self, move_time: Duration) -> List<Name> {
  @towns.keys_where((_, each) => each.is_late(move_time, Clock.monotonic()))
}

// The town may have emptied, or its player may have moved, since it was found to be late. At dawn
// several players can be late together.
pub fn Hall.hurry(edit self, edit tx: Tx, name: Name, move_time: Duration) {
  now = Clock.monotonic()
  while @towns.get(name) is some(late_town) and late_town.is_late(move_time, now) {
    letters = @towns.at_to_edit(name).hurry(@atlas.value, move_time, now)
    @deliver(edit tx, name, letters)
  }
}

// Keeps every game moving, and closes those who've been silent for too long, until the server
// stops.
pub fn keep_time(move_time: Duration) {
  while tasks.sleep(250ms) is :woke {
    for name in shared_state.read(Shared, state => state.late_towns(move_time)) {
      _ = attempt("couldn't move a late game on", () => {
        shared_state.change(Shared, (state, tx) => state.hurry(edit tx, name, move_time))
      })
    }

    _ = attempt("couldn't close the silent connections", () => {
      shared_state.change(Shared, (state, tx) => state.dismiss_silent_clients(edit tx))
    })
  }
}
