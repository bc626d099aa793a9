// What each client has yet to be sent, and how a connection ends after its last words.
part of hall

const max_outbox_size = 64 << 10  // A client that falls further behind than this is disconnected.
const max_gossip_backlog = 16 << 10  // One that's further behind than this is sent no gossip.
const time_for_last_words = 1m
const output_added = tasks.Notify.new()
const last_words_added = tasks.Notify.new()

// What a client has yet to be sent. If `is_last` is set, its connection ends after that.
pub data Outbox { text: Text = "", is_last: Bool = false }

// Wakes a client's task when there's something in its outbox.
pub fn output_signal(client: ClientId) -> tasks.Notify { output_added.derive(Int(client)) }

pub fn Hall.has_output(self, client: ClientId) -> Bool { @clients.at(client).outbox.text != "" }

pub fn Hall.take_outbox(edit self, client: ClientId) -> Outbox {
  edit outbox = @clients.at_to_edit(client).outbox
  Outbox { text: replace(edit outbox.text, ""), is_last: outbox.is_last }
}

pub fn Hall.tell(edit self, edit tx: Tx, client: ClientId, text: Str) {
  edit outbox = @clients.at_to_edit(client).outbox
  if outbox.is_last { return }

  is_too_far_behind = outbox.text.size + text.size > max_outbox_size
  outbox.text.add(if is_too_far_behind { "You fell too far behind. Goodbye." } else { text })
  outbox.text.push('\n')
  tx.wake_all(output_signal(client))
  if is_too_far_behind { @end_outbox(edit tx, client) }
}

fn Hall.post(edit self, edit tx: Tx, letter: Letter) {
  if letter.is_gossip and @clients.at(letter.to).outbox.text.size > max_gossip_backlog { return }
  @tell(edit tx, letter.to, letter.text)
}

// Ends a client's connection once it has been sent these last words.
pub fn Hall.dismiss(edit self, edit tx: Tx, client: ClientId, text: Str) {
  @tell(edit tx, client, text)
  @end_outbox(edit tx, client)
}

// Nothing more is added to the outbox, and the client's time to read it begins.
fn Hall.end_outbox(edit self, edit tx: Tx, client: ClientId) {
  @clients.at_to_edit(client).outbox.is_last = true
  tx.wake_all(last_words_signal(client))
}

fn last_words_signal(client: ClientId) -> tasks.Notify { last_words_added.derive(Int(client)) }

// Returns once a client has been given its last words, and has had its time to read them.
pub fn wait_to_cut_off(client: ClientId) {
  _ = last_words_signal(client).wait_until(forever, () => {
    shared_state.read(Shared, state => state.clients.at(client).outbox.is_last)
  })

  _ = tasks.sleep(time_for_last_words)
}
