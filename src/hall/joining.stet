// How players come and go, and who is forgotten to make room when the game is full.
part of hall

const max_players = 500

pub type JoinRefusal = name_taken | wrong_key | full | stopping

// The only way to get a player's ticket: with a new name, or with the key that was given for it.
pub fn Hall.join(edit self, edit tx: Tx, request: Join) -> Ticket fails JoinRefusal {
  spec is_known = (old @game).players.has(request.name)
  spec has_key = request.key is not none and request.key == (old @keys).get(request.name)
  spec has_stopped = (old @phase) is :stopped
  claim if is_known { succeeds == (has_key and not has_stopped) }
  claim if succeeds { result.name == request.name and @seats.is_valid(result) }

  // A newcomer needs only a place. Until the game is full, nobody is forgotten to make one.
  spec is_full = (old @keys).size() >= max_players
  claim if not is_known {
    fails == (has_stopped or request.key is not none or (is_full and (old self).can_spare_nobody()))
  }

  claim if is_known or not is_full { forgets_nobody(old @game, @game) }
  claim forgets_one_at_most(old @game, @game)

  // An earlier `quit` no longer counts, so the round will wait if they're cut off.
  claim if succeeds { not @quitters.has(request.name) }

  // It unseats that player's earlier connection, and nobody else.
  claim if succeeds {
    every ticket: Ticket {
      if (old @seats).is_valid(ticket) {
        @seats.has_lapsed(ticket) == (ticket.name == request.name)
      }
    }
  }

  if @phase is :stopped { fail JoinRefusal.stopping }
  Join { name, key } = request
  greeting = if key is some(offered) {
    if not @is_key(name, offered) { fail JoinRefusal.wrong_key }
    report.welcome_back(name)
  } else {
    report.welcome(name, @enroll(name))
  }

  ticket = @seats.sit(edit tx, name)
  @quitters.remove(name)
  @seats.tell(edit tx, name, greeting)
  if @phase is :waiting { @start_round(edit tx) } else { @seats.tell(edit tx, name, @status(name)) }
  @close_if_all_finished(edit tx)
  ticket
}

spec fn forgets_one_at_most(was: Game, now: Game) -> Bool {
  every one, _ in was.players {
    every other, _ in was.players {
      one == other or now.players.has(one) or now.players.has(other)
    }
  }
}

fn Hall.is_key(self, name: Str, offered: Str) -> Bool {
  @keys.get(name) is some(key) and sha256.constant_time_eq(key, offered)
}

// Adds a new player, and returns their key.
fn Hall.enroll(edit self, name: Str) -> Text {
  if @keys.has(name) { fail JoinRefusal.name_taken }
  if @keys.size() >= max_players { @make_room() }
  key = codec.hex(Random.bytes(command.key_bytes))
  @keys.put(name, key)
  @game.edit_value(state => state.add_player(name))
  key
}

spec fn Hall.can_spare_nobody(self) -> Bool {
  every name, player in @game.players { @seats.has(name) or player.has_paid }
}

// Forgets an absent player who has never paid, and so has nothing to lose but their name.
fn Hall.make_room(edit self) {
  claim fails == (old self).can_spare_nobody()
  claim forgets_one_at_most(old @game, @game)
  claim every name, player in old @game.players {
    if not @game.players.has(name) { not @seats.has(name) and not player.has_paid }
  }

  players = @game.players
  candidates = players.keys().filter(name => not players[name].has_paid and not @seats.has(name))
  name = copy (candidates.first() else fail JoinRefusal.full)
  @keys.remove(name)
  @finished.swap_remove(name)
  @quitters.remove(name)
  @game.edit_value(state => state.remove_player(name))
}

pub fn Hall.leave(edit self, edit tx: Tx, ticket: Ticket) {
  claim every held: Ticket {
    if (old @seats).is_valid(held) { @seats.has_lapsed(held) == identical(held, ticket) }
  }

  @seats.leave(ticket)
  @close_if_all_finished(edit tx)
}
