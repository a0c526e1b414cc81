// What the log says about each round. It never holds a seed or a height, since the server's screen
// may be in view of the players.
import logging
import ./game { Receipt }

pub type Event = probed(player: Text, receipt: Receipt) | bet(player: Text, receipt: Receipt)

pub data Entry { round: Int, event: Event }

pub fn log(entry: Entry) {
  with Log = logging.ExtraFields { numbers: [("round", entry.round)] } {
    match entry.event {
      :probed(player, receipt) => log_purchase("bought points", player, receipt)
      :bet(player, receipt) => log_purchase("placed bets", player, receipt)
    }
  }
}

fn log_purchase(message: LogLine, player: Str, receipt: Receipt) {
  numbers: List<(LogLine, Int)> = [("count", receipt.count), ("price", receipt.price)]
  logging.log(:info, message, [("player", "{player}")], numbers)
}
