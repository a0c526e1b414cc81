// Fills the built server, under a real limit on open files, with connections that never join.
import exec
import tasks
import ./harness { Client }

// Opens connections with a blank line on each, until the server is full.
fn crowd_in() -> List<Client> {
  var crowd = List<Client>()
  while crowd.size < 200 {
    var lurker = Client()
    if lurker.read_until("").contains("The server is full.") { return crowd }
    lurker.say("")
    _ = lurker.read_until("To play, type: join NAME")
    crowd.push(take lurker)
  }

  crowd
}

fn main() {
  limits: List<exec.ResourceLimit> = [exec.ResourceLimit { resource: :files, soft: 256, hard: 256 }]
  server = harness.start(harness.command(harness.hosted), exec.Start { output: :pipe, limits })
  var bob = Client()
  bob.say("join bob")
  _ = bob.read_until("Round 1 starts when")
  round = harness.hold_after_bet()
  _ = bob.read_until("on hold.")
  round.ann.close()
  round.host.close()

  _crowd = crowd_in()
  _ = tasks.sleep(15s)
  var host = Client()
  host.say("host theodolite")
  _ = host.read_until("You are the host.")
  var ann = Client()
  ann.say(round.comeback)
  _ = ann.read_until("Welcome back, ann.")
  bob.say("status")
  _ = bob.read_until("Round 1 is on hold")
  if exec.stop(server, :term, 10s) is not :exited(0) { panic("the server didn't stop cleanly") }
}
