// The state that all connections share: who is connected, which town each is in, and what each has
// yet to be sent. A change runs on a draft, so one that fails or panics leaves no trace.
// This file has the clients and the towns, and the parts in hall/ have the rest.
part hall/outboxes, hall/silence, hall/timer, hall/computers

import cores
import shared_state { SharedState, Table, Tx, Visitor }
import tasks
import ./atlas { Atlas }
import ./command { Move, Name, Order }
import ./computer { Situation }
import ./town { ClientId, Letter, Refused, Town }

pub shared port Shared = SharedState<Hall>

data Client { last_line_at: MonotonicTime, town: Name? = none, outbox: Outbox = Outbox {} }

// A town lasts only while someone is in it, so the listener's limit on clients bounds both tables.
pub type Hall {
  atlas: Frozen<Atlas>,  // Frozen, so that a change doesn't copy it.
  clients: Table<ClientId, Client> = Table(),
  towns: Table<Name, Town> = Table(),
  next_id: Int = 0,
}

fn Hall.visit_tables(edit self, edit visitor: Visitor) {
  @clients.visit(edit visitor)
  @towns.visit(edit visitor)
}

pub fn new(take atlas: Atlas) -> SharedState<Hall> {
  shared_state.new(Hall { atlas: Frozen.of(atlas) }, Hall.visit_tables)
}

pub fn Hall.connect(edit self) -> ClientId {
  client = ClientId(@next_id)
  @next_id += 1
  @clients.put(client, Client { last_line_at: Clock.monotonic() })
  client
}

// This is safe to repeat, as a cleanup has to be.
pub fn Hall.disconnect(edit self, edit tx: Tx, client: ClientId) {
  if @clients.get(client)?.town is some(name) { @remove_from_town(edit tx, client, name) }
  @clients.remove(client)
}

fn Hall.town_of(self, client: ClientId) -> Name fails Refused {
  @clients.at(client).town else fail Refused { reason: "First join a town: join TOWN YOURNAME" }
}

// Makes the town if it's new.
pub fn Hall.join(edit self, edit tx: Tx, client: ClientId, name: Name, player: Name) fails Refused {
  if @clients.at(client).town is some(current) {
    fail Refused { reason: "You're already in {current}. Type leave first." }
  }

  // allow(slow-guard): it looks through at most six members.
  letters = @towns.get_or_insert(name, Town()).join(client, player)
  @clients.at_to_edit(client).town = name
  @deliver(edit tx, name, letters)
}

pub fn Hall.carry_out(edit self, edit tx: Tx, client: ClientId, order: Order) fails Refused {
  name = @town_of(client)
  letters = @towns.at_to_edit(name).carry_out(@atlas.value, client, order, Clock.monotonic())
  @deliver(edit tx, name, letters)
}

pub fn Hall.leave(edit self, edit tx: Tx, client: ClientId) fails Refused {
  @remove_from_town(edit tx, client, @town_of(client))
}

fn Hall.remove_from_town(edit self, edit tx: Tx, client: ClientId, name: Name) {
  letters = @towns.at_to_edit(name).leave(@atlas.value, client, Clock.monotonic())
  if @towns.at(name).is_empty() { @towns.remove(name) }
  @clients.at_to_edit(client).town = none
  @deliver(edit tx, name, letters)
}

// Every change to a town ends here, so that its people and its computers all hear of it.
fn Hall.deliver(edit self, edit tx: Tx, name: Name, letters: [Letter]) {
  for letter in letters { @post(edit tx, letter) }
  if @towns.get(name) is some(changed) and changed.is_computer_due() {
    tx.wake_all(computer_is_due)
  }
}

// Runs background work so that a panic or a refusal is only logged. Returns whether it finished.
fn attempt(complaint: LogLine, work: concurrent fn() fails Refused) -> Bool {
  tasks.isolated(work) catch why {
    Log.line("{complaint}: {why}")
    return false
  }

  true
}
