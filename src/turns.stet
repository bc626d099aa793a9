// The game's calendar, and whose move it is. Everyone pours at dawn, in any order, and then each
// inspector gets one turn in each working hour.

pub const last_day = 4

pub type Day = Int where 1 <= it <= last_day

// Each inspector has one dye, so its color also identifies them.
pub type Color = red | blue | green | yellow | purple | orange

pub table Hour | clock: Str | is_rush: Bool {
  eight        | "08:00"    | true
  eleven       | "11:00"    | false
  two          | "14:00"    | false
  five         | "17:00"    | true
}

pub type Phase = dawn | working(Hour) | over

pub type Turns {
  pub readonly day: Day = 1,
  pub readonly phase: Phase = :dawn,
  pub readonly playing: List<Color>,  // those who haven't left, in today's order
  pub readonly waiting: List<Color>,  // those who have yet to move in this phase, in the same order
  pub readonly leader: Color? = none,  // who was first at 08:00 today, even if they've left
}
  // Until the game is over there's a move to wait for, and never from someone who has left.
  claim @waiting.is_empty() == (@phase == :over)
  claim every color in @waiting { @playing.has(color) }
  // Time never runs backward, and nobody gets a second move in one phase.
  claim every method { is_no_earlier(self, old self) }
  // Whoever else goes, nobody loses the front of the line until they've had their day in the lead.
  claim every method {
    if (old @playing).first_where(color => @playing.has(color)) is some(next) {
      @playing.first() == next or (old @leader == next and @day > old @day)
    }
  }

pub spec fn is_no_earlier(after: Turns, before: Turns) -> Bool {
  if after.day != before.day { return after.day > before.day and before.phase != :over }
  if after.phase != before.phase { return rank(after.phase) > rank(before.phase) }
  every color in after.waiting { before.waiting.has(color) }
}

spec fn rank(phase: Phase) -> Int {
  match phase {
    :dawn => 0
    :working(hour) => 1 + Int(hour)
    :over => 5
  }
}

// What has to happen when `mover` is done, and `playing` are still in the game. The others keep
// their places in the queue. Once they've all moved, the next phase begins with everyone queued in
// the day's order. Whoever is first at 08:00 is the leader, and goes to the back at the next dawn
// if they're still playing.
pub spec fn goes_round(before: Turns, after: Turns, mover: Color, playing: [Color]) -> Bool {
  others = before.waiting.filter(color => color != mover)
  is_same_day = after.day == before.day and after.playing == playing
  if playing.is_empty() { return is_same_day and after.phase == :over }
  if not others.is_empty() {
    return (is_same_day and after.phase == before.phase)
      and after.waiting == others
      and after.leader == before.leader
  }

  if before.phase == :working(:five) and before.day < last_day {
    return (after.day == before.day + 1 and after.phase == :dawn)
      and after.playing
        == playing.filter(color => color != before.leader)
          + playing.filter(color => color == before.leader)
      and after.waiting == after.playing
      and after.leader is none
  }

  is_same_day
    and rank(after.phase) == min(rank(before.phase) + 1, rank(:over))
    and (after.phase == :over or after.waiting == playing)
    and (after.phase == :over
      or after.leader == if before.phase == :dawn { playing.first() } else { before.leader })
}

pub fn Turns.new(colors: [Color]) -> Turns {
  require not colors.is_empty()
  claim result.day == 1 and result.phase == :dawn and result.leader is none
  claim result.playing == colors and result.waiting == colors

  Turns { playing: copy colors, waiting: copy colors }
}

pub fn Turns.is_due(self, color: Color) -> Bool {
  claim result == (@waiting.has(color) and (@phase == :dawn or @waiting[0] == color))

  match @phase {
    :dawn => @waiting.has(color)
    :working(_) => @waiting.first() == color
    :over => false
  }
}

// Those whose move it is.
pub fn Turns.due(self) -> List<Color> {
  claim every color: Color { result.has(color) == @is_due(color) }
  claim result.first() == @waiting.first()

  @waiting.filter(color => @is_due(color))
}

pub fn Turns.end_move(edit self, color: Color) {
  claim goes_round(old self, self, color, old @playing)

  self = @after_move(color, copy @playing)
}

// The game goes on without this inspector, and ends if they were the last.
pub fn Turns.retire(edit self, color: Color) {
  claim goes_round(old self, self, color, (old @playing).filter(other => other != color))

  self = @after_move(color, @playing.filter(other => other != color))
}

pub fn Turns.end_game(edit self) { self = game_over(@day, @playing) }

fn game_over(day: Day, take playing: List<Color>) -> Turns {
  Turns { day, phase: :over, playing, waiting: [] }
}

fn Turns.after_move(self, mover: Color, take playing: List<Color>) -> Turns {
  proved require every color in @playing { color == mover or playing.has(color) }
  claim goes_round(self, result, mover, playing)

  waiting = @waiting.filter(color => color != mover)
  if not waiting.is_empty() { return Turns { ..self, playing, waiting } }
  if playing.is_empty() { return game_over(@day, playing) }

  next_hour = match @phase {
    :dawn => Hour.all.first()
    :working(hour) => Hour.all.get(Int(hour) + 1)
    :over => return game_over(@day, playing)
  }

  if next_hour is some(hour) {
    leader = if @phase == :dawn { playing.first() } else { @leader }
    return Turns { day: @day, phase: :working(hour), playing, waiting: playing, leader }
  }

  if @day == last_day { return game_over(@day, playing) }

  // Moving first is an advantage, so it's passed on. If the leader has left, it already has been.
  order = playing.filter(color => color != @leader) + playing.filter(color => color == @leader)
  Turns { day: @day + 1, phase: :dawn, playing: order, waiting: order }
}
