// Handles one connection. Replies and news both go through the client's outbox, which keeps them in
// order and means that nobody waits for a slow rival's socket.
import net
import shared_state { Tx }
import tasks
import server/listener
import ./command { Command }
import ./hall { Hall, Shared }
import ./help
import ./town { ClientId, Refused }

const max_line_size = 256

pub const options: listener.Options = listener.Options {
  idle_timeout: forever,  // The hall times silence, since it knows who is in a game.
  shutdown_timeout: 4s,
  files_per_connection: 0,
  memory_per_connection: 160 << 10,  // a full outbox, another that's being sent, and a town
  limits: tasks.Limits { cpu: :per_slice(10s), memory: 16 << 20 },
}

// However a connection ends, even in a panic, this is dropped and its player leaves.
unique type Session { client: ClientId } cleanup disconnect(client)

fn disconnect(client: ClientId) {
  // In a shutdown everyone is going, and ending each game with its report would only delay that.
  if listener.is_draining() { return }

  shared_state.change(Shared, (state, tx) => state.disconnect(edit tx, client))
}

pub fn handle_connection(edit connection: listener.Connection) {
  session = Session { client: shared_state.change(Shared, (state, _) => state.connect()) }
  client = session.client
  tell(client, help.greeting)

  // Other people's gossip can fill a slow line, so only the hall gives up on a reader.
  connection.write_timeout = forever
  tasks.cancel_when(
    () => converse(edit connection, client),
    () => hall.wait_to_cut_off(client),
  ) catch reason {
    connection.write_timeout = none  // The listener may still have replies to send.
    fail reason
  }
}

fn converse(edit connection: listener.Connection, client: ClientId) {
  loop {
    outbox = shared_state.change(Shared, (state, _) => state.take_outbox(client))
    connection.send(outbox.text)
    if outbox.is_last { return connection.flush() }

    connection.mark_idle()
    line = connection.read_line_or(
      max_line_size,
      hall.output_signal(client),
      () => shared_state.read(Shared, state => state.has_output(client)),
    ) else continue

    shared_state.change(Shared, (state, _) => state.note_line(client))
    answer(client, line.utf8_lossy())
  }
}

fn tell(client: ClientId, text: Str) {
  shared_state.change(Shared, (state, tx) => state.tell(edit tx, client, text))
}

// People type these lines by hand, so a mistake gets advice and the connection stays open.
fn answer(client: ClientId, line: Str) {
  parsed = command.parse(line) catch mistake { return tell(client, "! {mistake.advice()}") }
  given = parsed else return
  shared_state.change(
    Shared,
    (state, tx) => carry_out(edit state, edit tx, client, given),
  ) catch refused {
    tell(client, "! {refused.reason}")
  }
}

fn carry_out(edit state: Hall, edit tx: Tx, client: ClientId, given: Command) fails Refused {
  match given {
    :join(name, player) => state.join(edit tx, client, name, player)
    :leave => state.leave(edit tx, client)
    :quit => state.dismiss(edit tx, client, "Goodbye.")
    :help => state.tell(edit tx, client, help.commands)
    :rules => state.tell(edit tx, client, help.rules())
    :in_town(order) => state.carry_out(edit tx, client, order)
  }
}

// The listener calls this whenever a connection ends, unless handle_connection returned normally.
pub fn send_goodbye(socket: net.Conn, reason: listener.EndReason) {
  goodbye = match reason {
    :full => "The server is full. Try again later.\n"
    :draining => "The server is shutting down. Goodbye.\n"
    :idle => "{hall.silence_goodbye}\n"
    :too_long => "That line is too long. Goodbye.\n"
    :stopped(_) | :closed | :aborted => return
  }

  _ = Net.write(socket, goodbye)
}
