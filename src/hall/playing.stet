// What a player's line does, and how it's answered.
part of hall

// Answers a line from a player.
pub fn Hall.hear(edit self, edit tx: Tx, ticket: Ticket, line: [u8]) {
  // It costs nobody else anything, and unless it ends the round, it changes nobody else at all.
  claim every other: Text {
    other == ticket.name or is_not_charged(old @game, @game, other)
  }

  claim if @game.is_open { game.leaves_others_alone(old @game, @game, ticket.name) }
  claim if (old @seats).is_valid(ticket) { Seats.tell called } else { identical(self, old self) }

  // It costs its sender only if it asks for something that's for sale, and isn't refused.
  claim is_not_charged(old @game, @game, ticket.name)
    or (command.parse(line) returns order
      and order is :probe(_) | :buy_shared(_, _) | :bet(_)
      and Hall.obey returned _)

  // It signs off only its sender, and only by `done` or `quit`.
  claim every player: Text {
    if @has_signed_off(player) and not (old self).has_signed_off(player) {
      player == ticket.name and command.parse(line) returns order and order is :done | :quit
    }
  }

  // What's obeyed is the command that the line gave, in its sender's name.
  claim before Hall.obey(_, player, order) {
    player == ticket.name and command.parse(line) returns asked and identical(asked, order)
  }

  // Until the round closes, only the sender is told anything, and it's their own answer or what was
  // wrong with their line.
  claim before Seats.tell(_, _, reader, message) {
    Game.close called or (reader == ticket.name and is_reply(reader, message))
  }

  if not @seats.is_valid(ticket) { return }
  name = ticket.name
  order = command.parse(line) catch mistake {
    return @seats.tell(edit tx, name, report.advice(mistake))
  }

  reply = @answer(name, order)
  @seats.tell(edit tx, name, reply)
  if order is :quit {
    @quitters.put(name, ())
    @seats.dismiss(name)
  }

  @close_if_all_finished(edit tx)
}

spec fn is_reply(reader: Str, message: Str) -> Bool {
  Hall.answer(name: reader) returned message
    or any command.parse(_) failed mistake { report.advice(mistake) == message }
}

// secrecy.stet proves that this gives no height away, so put anything new that a reply says in
// here.
fn Hall.answer(edit self, name: Str, order: Command) -> Text {
  @obey(name, order) catch failure {
    match failure {
      game.Refusal(reason) => report.refusal(reason, @game.players[name])
      NeedsHost(_) => copy report.wait_for_host
    }
  }
}

fn Hall.obey(edit self, name: Str, order: Command) -> Text {
  claim game.leaves_others_alone(old @game, @game, name)
  claim if fails or order is not :probe(_) | :buy_shared(_, _) | :bet(_) {
    identical(@game.value, old @game.value)
  }

  // The game is asked for just what the command names, and its own claims say what that does.
  claim before Game.probe(_, player, points) {
    player == name and identical(order, Command.probe(points))
  }

  claim before Game.bet(_, player, cells) {
    player == name and identical(order, Command.bet(cells))
  }

  claim before Game.buy_shared(_, player, portion, offer) {
    player == name and order == :buy_shared(portion, offer)
  }

  if order is :probe(_) | :quote_shared(_) | :buy_shared(_, _) | :bet(_) | :done { @check_clock() }
  match order {
    :probe(points) => @probe(name, points)
    :quote_shared(portion) => report.quote(portion, @game.quote_shared(name, portion))
    :buy_shared(portion, offer) => @buy_shared(name, portion, offer)
    :bet(cells) => @bet(name, cells)
    :map => report.map(@game.players[name], @game.level)
    :done => @finish(name)
    :status => @status(name)
    :scores => report.scores(@game.balances())
    :help => report.help()
    :quit => report.goodbye
  }
}

// Play can't go on until the host starts a round, or resumes the one that's on hold.
type NeedsHost {}

// The game knows whether a round has closed, but not whether its clock is running. After a stop,
// a hosted game's first round may still be open.
fn Hall.check_clock(self) {
  if @phase is :awaiting_host | :held(_) { fail NeedsHost {} }
  if @phase is :stopped { fail game.Refusal.round_closed }
}

fn Hall.probe(edit self, name: Str, points: Set<Point>) -> Text {
  receipt = @game.edit_value(state => state.probe(name, points))
  if receipt.count > 0 { @record(:probed(name, receipt)) }
  report.heights(points, receipt, @game.players[name])
}

fn Hall.buy_shared(edit self, name: Str, portion: Portion, offer: Int) -> Text {
  receipt = @game.edit_value(state => state.buy_shared(name, portion, offer))
  if receipt.count > 0 { @record(:bought_shared(name, receipt)) }
  report.shared_map(receipt, @game.players[name], @game.level)
}

fn Hall.bet(edit self, name: Str, cells: Set<Cell>) -> Text {
  receipt = @game.edit_value(state => state.bet(name, cells))
  if receipt.count > 0 { @record(:bet(name, receipt)) }
  report.bets_placed(receipt, @game.players[name])
}

fn Hall.finish(edit self, name: Str) -> Text {
  if not @game.is_open { fail game.Refusal.round_closed }
  @finished.add(name)
  report.finished(@awaited().size)
}
