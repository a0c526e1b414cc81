// What the log says about each round. It never holds a seed, a height or a cell, since the server's
// screen may be in view of the players.
import logging
import ./game { Receipt, Settlement }
import ./grid { Height }

pub type Event =
  | opened(level: Height)
  | probed(player: Text, receipt: Receipt)
  | bought_shared(player: Text, receipt: Receipt)
  | bet(player: Text, receipt: Receipt)
  | host_started
  | host_held
  | host_resumed
  | host_set_clock(seconds: Int)
  | wrong_host_key
  | closed
  | settled(player: Text, settlement: Settlement)

pub data Entry { round: Int, event: Event }

pub fn log(entry: Entry) {
  with Log = logging.ExtraFields { numbers: [("round", entry.round)] } {
    match entry.event {
      :opened(level) => logging.log(:info, "round opened", numbers: [("contour", level)])
      :probed(player, receipt) => log_purchase("bought points", player, receipt)
      :bought_shared(player, receipt) => log_purchase("bought the shared map", player, receipt)
      :bet(player, receipt) => log_purchase("placed bets", player, receipt)
      :host_started => logging.info("host started the round")
      :host_held => logging.info("host put the round on hold")
      :host_resumed => logging.info("host resumed the round")
      :host_set_clock(seconds) => {
        logging.log(:info, "host set the clock", numbers: [("seconds", seconds)])
      }
      :wrong_host_key => logging.warn("wrong host key")
      :closed => logging.info("round closed")
      :settled(player, Settlement { won, lost, winnings }) => {
        log_for(player, "settled bets", [
          ("won", won.size),
          ("lost", lost.size),
          ("paid", winnings),
        ])
      }
    }
  }
}

fn log_purchase(message: LogLine, player: Str, receipt: Receipt) {
  log_for(player, message, [("count", receipt.count), ("price", receipt.price)])
}

fn log_for(player: Str, message: LogLine, numbers: [(LogLine, Int)]) {
  logging.log(:info, message, [("player", "{player}")], numbers)
}
