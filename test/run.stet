// Plays a round of the built server over real sockets, with as many players as it allows, and stops
// it during the next, first without a host and then with one. Tests of behavior and races are in
// src/scenes/.
import exec
import ./harness { Client, point_names }

const player_count = 500

// Everyone spends every coin, and between them they reveal the whole grid.
fn play_round(edit clients: List<Client>) {
  for i, client in clients { client.say("probe {point_names(i * 60, 60)}\nmap") }
  for edit client in clients { _ = client.read_until("guessed from 60 points") }
  for client in clients {
    client.say(
      "shared P10 A1\nshared A1 P10 100\nshared 100\nbet A1 C2 E3 G4 I5 K6\nprobe P10 A1 A5 A8"
    )
  }

  for edit client in clients {
    _ = client.read_until("That part adds 100 points to yours, for 100 coins.")
    for _ in 0..2 {
      _ = client.read_until("Refused: that costs 100 coins, and you have 30.")
    }

    _ = client.read_until("6 new bets. You paid 30 coins, and have 0.")
    _ = client.read_until("Refused: that costs")
  }

  for client in clients { client.say("done") }
  var payouts = Set<Int>()
  for edit client in clients {
    paid = client.number_after("Your bets paid ")
    if client.number_after("You have ") != paid { panic("a player's coins aren't their winnings") }
    payouts.add(paid)
  }

  if payouts.size != 1 { panic("the same bets paid different amounts") }
}

// One player probes the top row, and all the others buy its left half.
fn share_part(edit clients: List<Client>) {
  clients[0].say("probe {point_names(0, 16)}")
  _ = clients[0].read_until("You paid 32 coins")
  for client in clients[1..] { client.say("shared A1 H10 8") }
  for edit client in clients[1..] { _ = client.read_until("8 new points. You paid 8 coins") }
}

// The host gets into a full game, and each of their commands reaches every player.
fn host_first_round(edit clients: List<Client>) -> Client {
  var host = Client()
  host.say("host theodolite\nstart\nhold\ntime 3600\nresume\nwho")
  for heading in ["Connected: ", "Waiting for: "] {
    if host.read_until(heading).count(", ") != player_count - 1 { panic("`who` missed a player") }
  }

  for edit client in clients {
    for text in ["3:00 left.", "on hold.", "the clock to 60:00.", "m contour. 60:00 left."] {
      _ = client.read_until(text)
    }
  }

  host
}

fn play_game(is_hosted: Bool) {
  var options: List<Text> = ["--pause", "1s"]
  if is_hosted { options.append(harness.hosted) }
  server = harness.start(harness.command(options))

  var clients = List<Client>()
  for i in 0..player_count {
    var client = Client()
    client.say("join p{i}")
    _ = client.read_until(if is_hosted { "Round 1 starts when" } else { "Round 1: " })
    clients.push(take client)
  }

  var latecomer = Client()
  latecomer.say("join late")
  _ = latecomer.read_until("The game is full.")

  var host: Client? = if is_hosted { host_first_round(edit clients) } else { none }
  play_round(edit clients)
  if host is some(teacher) { teacher.say("start") }
  for edit client in clients {
    _ = client.read_until("Round 2: ")
    client.say("bet C4")
    _ = client.read_until("1 new bet.")
  }

  share_part(edit clients)
  if edit host is some(teacher) {
    teacher.say("hold")
    _ = teacher.read_until("on hold.")
  }

  if exec.stop(server, :int, 10s) is not :exited(0) { panic("the server didn't stop cleanly") }
  for edit client in clients {
    for text in ["Round 2 has closed.", "Your bets paid ", "The server is stopping."] {
      _ = client.read_until(text)
    }
  }
}

fn main() {
  for is_hosted in [false, true] { play_game(is_hosted) }
}
