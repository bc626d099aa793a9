// The state that all connections share: who is connected, which town each is in, and what each has
// yet to be sent. A change runs on a draft, so one that fails or panics leaves no trace.
import cores
import shared_state { SharedState, Table, Tx, Visitor }
import tasks
import ./atlas { Atlas }
import ./command { Move, Name, Order }
import ./computer { Situation }
import ./town { ClientId, Letter, Refused, Town }

const max_outbox_size = 64 << 10  // A client that falls further behind than this is disconnected.
const max_gossip_backlog = 16 << 10  // One that's further behind than this is sent no gossip.
const max_silence = 1h
const time_for_last_words = 1m
const output_added = tasks.Notify.new()
const last_words_added = tasks.Notify.new()
const computer_is_due = tasks.Notify.new()

pub const silence_goodbye = "You've been silent for too long. Goodbye."

pub shared port Shared = SharedState<Hall>

// What a client has yet to be sent. If `is_last` is set, its connection ends after that.
pub data Outbox { text: Text = "", is_last: Bool = false }

data Client { last_line_at: MonotonicTime, town: Name? = none, outbox: Outbox = Outbox {} }

// A town lasts only while someone is in it, so the listener's limit on clients bounds both tables.
pub type Hall {
  atlas: Frozen<Atlas>,  // Frozen, so that a change doesn't copy it.
  clients: Table<ClientId, Client> = Table(),
  towns: Table<Name, Town> = Table(),
  next_id: Int = 0,
}

fn Hall.visit_tables(edit self, edit visitor: Visitor) {
  @clients.visit(edit visitor)
  @towns.visit(edit visitor)
}

pub fn new(take atlas: Atlas) -> SharedState<Hall> {
  shared_state.new(Hall { atlas: Frozen.of(atlas) }, Hall.visit_tables)
}

// Wakes a client's task when there's something in its outbox.
pub fn output_signal(client: ClientId) -> tasks.Notify { output_added.derive(Int(client)) }

pub fn Hall.has_output(self, client: ClientId) -> Bool { @clients.at(client).outbox.text != "" }

pub fn Hall.take_outbox(edit self, client: ClientId) -> Outbox {
  edit outbox = @clients.at_to_edit(client).outbox
  Outbox { text: replace(edit outbox.text, ""), is_last: outbox.is_last }
}

pub fn Hall.tell(edit self, edit tx: Tx, client: ClientId, text: Str) {
  edit outbox = @clients.at_to_edit(client).outbox
  if outbox.is_last { return }

  is_too_far_behind = outbox.text.size + text.size > max_outbox_size
  outbox.text.add(if is_too_far_behind { "You fell too far behind. Goodbye." } else { text })
  outbox.text.push('\n')
  tx.wake_all(output_signal(client))
  if is_too_far_behind { @end_outbox(edit tx, client) }
}

// Ends a client's connection once it has been sent these last words.
pub fn Hall.dismiss(edit self, edit tx: Tx, client: ClientId, text: Str) {
  @tell(edit tx, client, text)
  @end_outbox(edit tx, client)
}

// Nothing more is added to the outbox, and the client's time to read it begins.
fn Hall.end_outbox(edit self, edit tx: Tx, client: ClientId) {
  @clients.at_to_edit(client).outbox.is_last = true
  tx.wake_all(last_words_signal(client))
}

fn last_words_signal(client: ClientId) -> tasks.Notify { last_words_added.derive(Int(client)) }

// Returns once a client has been given its last words, and has had its time to read them.
pub fn wait_to_cut_off(client: ClientId) {
  _ = last_words_signal(client).wait_until(forever, () => {
    shared_state.read(Shared, state => state.clients.at(client).outbox.is_last)
  })

  _ = tasks.sleep(time_for_last_words)
}

// Every change to a town ends here, so that its people and its computers all hear of it.
fn Hall.deliver(edit self, edit tx: Tx, name: Name, letters: [Letter]) {
  for letter in letters {
    if letter.is_gossip and @clients.at(letter.to).outbox.text.size > max_gossip_backlog {
      continue
    }

    @tell(edit tx, letter.to, letter.text)
  }

  if @towns.get(name) is some(changed) and changed.is_computer_due() {
    tx.wake_all(computer_is_due)
  }
}

pub fn Hall.connect(edit self) -> ClientId {
  client = ClientId(@next_id)
  @next_id += 1
  @clients.put(client, Client { last_line_at: Clock.monotonic() })
  client
}

pub fn Hall.note_line(edit self, client: ClientId) {
  @clients.at_to_edit(client).last_line_at = Clock.monotonic()
}

// This is safe to repeat, as a cleanup has to be.
pub fn Hall.disconnect(edit self, edit tx: Tx, client: ClientId) {
  if @clients.get(client)?.town is some(name) { @remove_from_town(edit tx, client, name) }
  @clients.remove(client)
}

fn Hall.town_of(self, client: ClientId) -> Name fails Refused {
  @clients.at(client).town else fail Refused { reason: "First join a town: join TOWN YOURNAME" }
}

// Makes the town if it's new.
pub fn Hall.join(edit self, edit tx: Tx, client: ClientId, name: Name, player: Name) fails Refused {
  if @clients.at(client).town is some(current) {
    fail Refused { reason: "You're already in {current}. Type leave first." }
  }

  // allow(slow-guard): it looks through at most six members.
  letters = @towns.get_or_insert(name, Town()).join(client, player)
  @clients.at_to_edit(client).town = name
  @deliver(edit tx, name, letters)
}

pub fn Hall.carry_out(edit self, edit tx: Tx, client: ClientId, order: Order) fails Refused {
  name = @town_of(client)
  letters = @towns.at_to_edit(name).carry_out(@atlas.value, client, order, Clock.monotonic())
  @deliver(edit tx, name, letters)
}

pub fn Hall.late_towns(self, move_time: Duration) -> List<Name> {
  @towns.keys_where((_, each) => each.is_late(move_time, Clock.monotonic()))
}

// The town may have emptied, or its player may have moved, since it was found to be late. At dawn
// several players can be late together.
pub fn Hall.hurry(edit self, edit tx: Tx, name: Name, move_time: Duration) {
  now = Clock.monotonic()
  while @towns.get(name) is some(late_town) and late_town.is_late(move_time, now) {
    letters = @towns.at_to_edit(name).hurry(@atlas.value, move_time, now)
    @deliver(edit tx, name, letters)
  }
}

pub fn Hall.leave(edit self, edit tx: Tx, client: ClientId) fails Refused {
  @remove_from_town(edit tx, client, @town_of(client))
}

fn Hall.remove_from_town(edit self, edit tx: Tx, client: ClientId, name: Name) {
  letters = @towns.at_to_edit(name).leave(@atlas.value, client, Clock.monotonic())
  if @towns.at(name).is_empty() { @towns.remove(name) }
  @clients.at_to_edit(client).town = none
  @deliver(edit tx, name, letters)
}

// Runs background work so that a panic or a refusal is only logged. Returns whether it finished.
fn attempt(complaint: LogLine, work: concurrent fn() fails Refused) -> Bool {
  tasks.isolated(work) catch why {
    Log.line("{complaint}: {why}")
    return false
  }

  true
}

fn Hall.is_too_silent(self, client: ClientId, state: Client, now: MonotonicTime) -> Bool {
  if now - state.last_line_at < max_silence { return false }
  name = state.town else return true
  @towns.at(name).silent_since(client, state.last_line_at) is some(since)
    and now - since >= max_silence
}

fn Hall.silent_clients(self) -> List<ClientId> {
  now = Clock.monotonic()
  @clients.keys_where((client, state) => @is_too_silent(client, state, now))
}

// They leave their town at once, so that no game can start with them before their connection ends.
fn Hall.dismiss_silent_clients(edit self, edit tx: Tx) {
  for client in @silent_clients() {
    @dismiss(edit tx, client, silence_goodbye)
    if @clients.at(client).town is some(name) { @remove_from_town(edit tx, client, name) }
  }
}

// Keeps every game moving, and closes those who've been silent for too long, until the server
// stops.
pub fn keep_time(move_time: Duration) {
  while tasks.sleep(250ms) is :woke {
    for name in shared_state.read(Shared, state => state.late_towns(move_time)) {
      _ = attempt("couldn't move a late game on", () => {
        shared_state.change(Shared, (state, tx) => state.hurry(edit tx, name, move_time))
      })
    }

    _ = attempt("couldn't close the silent connections", () => {
      shared_state.change(Shared, (state, tx) => state.dismiss_silent_clients(edit tx))
    })
  }
}

fn Hall.towns_with_computer_due(self) -> List<Name> {
  @towns.keys_where((_, each) => each.is_computer_due())
}

fn Hall.situation(self, name: Name) -> Situation? { @towns.get(name)?.situation() }

// The game may have changed or gone while the computer was thinking. Its move is then dropped, and
// it thinks again if it's still due.
fn Hall.play_computer(edit self, edit tx: Tx, name: Name, seen: Situation, move: Move) {
  if @situation(name) != seen { return }

  letters = @towns.at_to_edit(name).play_computer(@atlas.value, move, Clock.monotonic())
  @deliver(edit tx, name, letters)
}

// Moves the computers until the server stops. Towns take turns, one move at a time, and connections
// are served between any two moves, so final reports can't pile up ahead of them.
pub fn run_computers() {
  while tasks.may_wait() and computer_is_due.wait_until(forever, () => {
    not shared_state.read(Shared, state => state.towns_with_computer_due()).is_empty()
  }) {
    for name in shared_state.read(Shared, state => state.towns_with_computer_due()) {
      move_computer(name)
    }
  }
}

// The thinking is done on another thread, so it holds nobody up.
fn move_computer(name: Name) {
  seen = shared_state.read(Shared, state => state.situation(name)) else return
  atlas = shared_state.read(Shared, state => copy state.atlas)
  has_finished = attempt("a computer couldn't move, so it passes", () => {
    luck = Random.below(Int.max_value())  // A fresh draw, so that nobody can work out a pour.
    move = cores.compute(() => seen.choose(atlas.value, luck)) else return
    shared_state.change(Shared, (state, tx) => state.play_computer(edit tx, name, seen, move))
  })

  if not has_finished { pass_computer(name, seen) }
}

// Only a bug leads here. No timeout would move the game on, so this has to.
fn pass_computer(name: Name, seen: Situation) {
  has_passed = attempt("a computer couldn't pass", () => {
    shared_state.change(Shared, (state, tx) => state.play_computer(edit tx, name, seen, :pass))
  })

  // It's still due, and would be tried again at once.
  if not has_passed { _ = tasks.sleep(250ms) }
}
