// Proves the rule Secrets in NOTES.md for every letter and refusal that a town writes in a game.
// Take two towns with different drains and pours. They begin looking alike to any reader, and each
// thing that can happen sends that reader the same words and leaves them looking alike, unless an
// opening or a verdict differs or both games end.
//
// The proofs come in three layers. For example, when someone goes:
// - Here, `leaving_keeps_secrets` is about the whole event, for any member, as Town.leave has it.
// - In town_lemmas.stet, `announcing_a_departure_keeps_secrets` is a step toward that. It's about
//   the letters to those who stay, when the leaver had a seat.
// - In survey.stet, `retiring_keeps_secrets` is about the game alone. It compares the notices of
//   Survey.retire, before they're addressed to anyone.
//
// Nothing calls this code. Add a proof here for any new kind of Order, or pub method of Town.
part of town

// Someone who joined during the game has no color, though a player who was put out keeps theirs. A
// computer has no client.
pub data Reader { client: ClientId?, color: Color? }

// Whether a member has no color of the reader's, or is the reader and has no other. Computers are
// told apart only by their colors.
spec fn is_told_apart(client: ClientId?, color: Color?, reader: Reader) -> Bool {
  color is none
    or (client is none and reader.client is none)
    or (client == reader.client) == (color == reader.color)
}

// Whether the reader is the member who'll get their color, or else someone who may come later.
spec fn will_play_as(town: Town, reader: Reader) -> Bool {
  match reader.color {
    some(color) => town.members.get(Int(color)) is some(member) and member.client() == reader.client
    none => every member in town.members { member.client() != reader.client }
  }
}

spec fn look_alike(one: Town, other: Town, reader: Reader) -> Bool {
  one.members == other.members
    and (every member in one.members { is_told_apart(member.client(), member.color, reader) })
    and one.survey is some(here)
    and other.survey is some(there)
    and survey.look_alike(here, there, reader.color)
}

spec fn mail(letters: [Letter], reader: Reader) -> [Letter] {
  letters.filter(letter => letter.to == reader.client)
}

type Outcome = sent(List<Letter>) | refused(Refused)

// The towns are as they stand after these outcomes.
spec fn go_alike(one: Town, other: Town, outcomes: (Outcome, Outcome), reader: Reader) -> Bool {
  match outcomes {
    (:refused(here), :refused(there)) => here == there and look_alike(one, other, reader)
    (:sent(here), :sent(there)) => (one.survey is none and other.survey is none)
      or (mail(here, reader) == mail(there, reader) and look_alike(one, other, reader))
    else => false
  }
}

// Whether the move is an opening that shows other colors, or a claim that gets another verdict.
spec fn tells_apart(move: Move, one: Town, other: Town) -> Bool {
  one.survey is some(here)
    and other.survey is some(there)
    and not survey.turns_out_alike(here, there, move)
}

fn Town.outcome_of_joining(edit self, client: ClientId, name: Name) -> Outcome {
  :sent(@join(client, name) catch refused { return :refused(refused) })
}

fn Town.outcome_of(
  edit self,
  atlas: Atlas,
  client: ClientId,
  order: Order,
  now: MonotonicTime,
) -> Outcome {
  :sent(@carry_out(atlas, client, order, now) catch refused { return :refused(refused) })
}

fn Town.outcome_for_computer(edit self, atlas: Atlas, move: Move, now: MonotonicTime) -> Outcome {
  :sent(@play_computer(atlas, move, now) catch refused { return :refused(refused) })
}

pub fn beginning_keeps_secrets(
  town: Town,
  games: (Game, Game),
  reader: Reader,
  now: MonotonicTime,
) -> ProofOnly<Bool> fails nothing {
  proved require game.look_alike(games.0, games.1, reader.color)
  proved require will_play_as(town, reader)
  claim result

  proof introducing_keeps_secrets(town, games, reader, now)
  var one = town, other = town
  (here, there) = (one.begin(games.0, now), other.begin(games.1, now))
  proof_only(go_alike(one, other, (:sent(here), :sent(there)), reader))
}

pub fn joining_keeps_secrets(
  take one: Town,
  take other: Town,
  reader: Reader,
  client: ClientId,
  name: Name,
) -> ProofOnly<Bool> fails nothing {
  proved require look_alike(one, other, reader)
  claim result

  outcomes = (one.outcome_of_joining(client, name), other.outcome_of_joining(client, name))
  proof_only(go_alike(one, other, outcomes, reader))
}

pub fn leaving_keeps_secrets(
  take one: Town,
  take other: Town,
  reader: Reader,
  atlas: Atlas,
  client: ClientId,
  now: MonotonicTime,
) -> ProofOnly<Bool> fails nothing {
  proved require look_alike(one, other, reader)
  claim result

  proof unfold Town.leave
  proof announcing_a_departure_keeps_secrets(one, other, reader, atlas, client, now)
  (here, there) = (one.leave(atlas, client, now), other.leave(atlas, client, now))
  proof_only(go_alike(one, other, (:sent(here), :sent(there)), reader))
}

pub fn hurrying_keeps_secrets(
  take one: Town,
  take other: Town,
  reader: Reader,
  atlas: Atlas,
  move_time: Duration,
  now: MonotonicTime,
) -> ProofOnly<Bool> fails nothing {
  proved require look_alike(one, other, reader)
  claim result

  proof timing_out_keeps_secrets(one, other, reader, atlas, move_time, now)
  (here, there) = (one.hurry(atlas, move_time, now), other.hurry(atlas, move_time, now))
  proof_only(go_alike(one, other, (:sent(here), :sent(there)), reader))
}

pub proof fn silence_keeps_secrets(
  one: Town,
  other: Town,
  reader: Reader,
  client: ClientId,
  last_line_at: MonotonicTime,
) {
  require look_alike(one, other, reader)
  claim if one.silent_since(client, last_line_at) returns here
      and other.silent_since(client, last_line_at) returns there {
    here == there
  }
}

pub fn asking_keeps_secrets(
  take one: Town,
  take other: Town,
  reader: Reader,
  atlas: Atlas,
  client: ClientId,
  question: Question,
  now: MonotonicTime,
) -> ProofOnly<Bool> fails nothing {
  proved require look_alike(one, other, reader)
  claim result

  if one.survey is some(current) and other.survey is some(twin) {
    // The reader asks with their color, even once they've been put out.
    proof survey.answers_keep_secrets(current, twin, reader.color, atlas, question)

    // If they leave and join again, they ask with none.
    proof survey.answers_keep_secrets(current, twin, none, atlas, question)
  }

  here = one.outcome_of(atlas, client, :ask(question), now)
  there = other.outcome_of(atlas, client, :ask(question), now)
  prove identical(one, old one) and identical(other, old other)

  proof_only(go_alike(one, other, (here, there), reader))
}

// Anyone but the reader may pour in a different street in each town. A move that would tell the
// towns apart is let off only if it's accepted, so a refusal can't give away what it would show.
pub fn moving_keeps_secrets(
  take one: Town,
  take other: Town,
  reader: Reader,
  atlas: Atlas,
  client: ClientId,
  moves: (Move, Move),
  now: MonotonicTime,
) -> ProofOnly<Bool> fails nothing {
  proved require look_alike(one, other, reader)
  proved require moves.0 == moves.1 or (client != reader.client and moves is (:pour(_), :pour(_)))
  claim result

  spec is_telling = tells_apart(moves.0, one, other)
  spec player = one.members.first_where(member => member.client() == client)?.color
  proof playing_keeps_secrets(one, other, reader, atlas, player, moves, now)
  here = one.outcome_of(atlas, client, :move(moves.0), now)
  there = other.outcome_of(atlas, client, :move(moves.1), now)
  proof_only(
    (is_telling and (here, there) is (:sent(_), :sent(_)))
      or go_alike(one, other, (here, there), reader)
  )
}

// Unless it's the reader, the computer may pour in a different street in each town.
pub fn a_computers_move_keeps_secrets(
  take one: Town,
  take other: Town,
  reader: Reader,
  atlas: Atlas,
  moves: (Move, Move),
  now: MonotonicTime,
) -> ProofOnly<Bool> fails nothing {
  proved require look_alike(one, other, reader)
  proved require moves.0 == moves.1
    or (one.survey?.computer_due() != reader.color and moves is (:pour(_), :pour(_)))
  claim result

  spec is_telling = tells_apart(moves.0, one, other)
  spec player = one.survey?.computer_due()
  proof playing_keeps_secrets(one, other, reader, atlas, player, moves, now)
  here = one.outcome_for_computer(atlas, moves.0, now)
  there = other.outcome_for_computer(atlas, moves.1, now)
  proof_only(
    (is_telling and (here, there) is (:sent(_), :sent(_)))
      or go_alike(one, other, (here, there), reader)
  )
}
