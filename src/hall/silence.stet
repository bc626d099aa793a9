// Closes those who have been silent for too long.
part of hall

const max_silence = 1h

pub const silence_goodbye = "You've been silent for too long. Goodbye."

pub fn Hall.note_line(edit self, client: ClientId) {
  @clients.at_to_edit(client).last_line_at = Clock.monotonic()
}

fn Hall.is_too_silent(self, client: ClientId, state: Client, now: MonotonicTime) -> Bool {
  if now - state.last_line_at < max_silence { return false }
  name = state.town else return true
  @towns.at(name).silent_since(client, state.last_line_at) is some(since)
    and now - since >= max_silence
}

fn Hall.silent_clients(self) -> List<ClientId> {
  now = Clock.monotonic()
  @clients.keys_where((client, state) => @is_too_silent(client, state, now))
}

// They leave their town at once, so that no game can start with them before their connection ends.
fn Hall.dismiss_silent_clients(edit self, edit tx: Tx) {
  for client in @silent_clients() {
    @dismiss(edit tx, client, silence_goodbye)
    if @clients.at(client).town is some(name) { @remove_from_town(edit tx, client, name) }
  }
}
