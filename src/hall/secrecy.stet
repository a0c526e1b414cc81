// Proves that the answer to a command doesn't depend on the heights that its sender hasn't bought,
// which for the host is all of them. Nothing calls this code.
part of hall

// Two halls agree on what's public and on what this player holds. Their landscapes may differ, and
// so may the other players' heights and bets, and any field that's added to a Hall later.
spec fn look_alike(one: Hall, other: Hall, name: Str) -> Bool {
  game.look_alike(one.game, other.game, name)
    and one.phase == other.phase
    and one.now == other.now
    and identical(one.seats, other.seats)
    and identical(one.finished, other.finished)
}

// The answer to `done` counts the players who were cut off, so it also depends on who has quit, and
// on who has a stake. It doesn't depend on what they got.
spec fn wait_alike(one: Hall, other: Hall) -> Bool {
  identical(one.quitters, other.quitters)
    and identical(one.game.stakeholders(), other.game.stakeholders())
}

// Gives one command to both halls. If they looked alike, the player gets the same points in each,
// and unless the heights there differ, the same answer too, even if that's a refusal.
fn answers_agree(edit one: Hall, edit other: Hall, name: Str, order: Command) -> ProofOnly<Bool>
    fails nothing {
  spec were_alike = look_alike(one, other, name) and (order is not :done or wait_alike(one, other))
  first = one.answer(name, order)
  second = other.answer(name, order)
  proof_only(
    if were_alike
        and one.game.players.get(name) is some(here)
        and other.game.players.get(name) is some(there) {
      (every point: Point { here.survey.has(point) == there.survey.has(point) })
        and if identical(here.survey, there.survey) { first == second }
    }
  )
}

// One proof for all the commands takes too long, so `done` and each that spends coins has its own.
pub fn probe_keeps_secret(
  edit one: Hall,
  edit other: Hall,
  name: Str,
  points: Set<Point>,
) -> ProofOnly<Bool> {
  claim result

  answers_agree(edit one, edit other, name, :probe(points))
}

pub fn shared_map_keeps_secret(
  edit one: Hall,
  edit other: Hall,
  name: Str,
  portion: Portion,
  offer: Int,
) -> ProofOnly<Bool> {
  claim result

  spec were_alike = look_alike(one, other, name)
  spec one_was = one.game.value
  spec other_was = other.game.value

  // These steps keep the proof quick.
  prove if were_alike {
    every point: Point {
      game.is_revealed(one_was, point) == game.is_revealed(other_was, point)
    }
  }

  prove if were_alike {
    identical(one_was.shared_points_in(portion), other_was.shared_points_in(portion))
  }

  answers_agree(edit one, edit other, name, :buy_shared(portion, offer))
}

pub fn bet_keeps_secret(
  edit one: Hall,
  edit other: Hall,
  name: Str,
  cells: Set<Cell>,
) -> ProofOnly<Bool> {
  claim result

  answers_agree(edit one, edit other, name, :bet(cells))
}

pub fn done_keeps_secret(edit one: Hall, edit other: Hall, name: Str) -> ProofOnly<Bool> {
  claim result

  answers_agree(edit one, edit other, name, :done)
}

// This covers any command that's added later, too.
pub fn the_rest_keep_secret(
  edit one: Hall,
  edit other: Hall,
  name: Str,
  order: Command,
) -> ProofOnly<Bool> {
  claim result

  if order is :probe(_) | :buy_shared(_, _) | :bet(_) | :done { return proof_only(true) }
  answers_agree(edit one, edit other, name, order)
}

// Two halls agree on the round, the scores, who is there and who is awaited. Their landscapes may
// differ, and so may every height that has been bought, and the host's key.
spec fn look_alike_to_host(one: Hall, other: Hall) -> Bool {
  one.game.round == other.game.round
    and one.game.level == other.game.level
    and one.game.is_open == other.game.is_open
    and identical(one.game.balances(), other.game.balances())
    and one.phase == other.phase
    and one.now == other.now
    and identical(one.seats, other.seats)
    and identical(one.awaited(), other.awaited())
}

// The status is one of these answers, so this covers it when it's sent unasked too.
pub proof fn hosts_answers_agree(one: Hall, other: Hall, order: command.HostCommand) {
  require look_alike_to_host(one, other)

  claim one.answer_host(order) == other.answer_host(order)
}
