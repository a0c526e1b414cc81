// Fills the built server, under a real limit on open files, with connections that never join.
import exec
import tasks
import ./harness { Client }

// Opens connections with a blank line on each, until the server is full.
fn crowd_in() -> List<Client> {
  var crowd = List<Client>()
  while crowd.size < 200 {
    var lurker = Client()
    if lurker.read_until("").contains("The server is full.") { return crowd }
    lurker.say("")
    _ = lurker.read_until("To play, type: join NAME")
    crowd.push(take lurker)
  }

  crowd
}

fn main() {
  limits: List<exec.ResourceLimit> = [exec.ResourceLimit { resource: :files, soft: 256, hard: 256 }]
  server = harness.start(harness.command(harness.hosted), exec.Start { output: :pipe, limits })
  var ann = Client(), bob = Client(), host = Client()
  ann.say("join ann")
  comeback = ann.read_until("  join ann ")
  bob.say("join bob")
  _ = bob.read_until("Round 1 starts when")
  host.say("host theodolite\nstart")
  _ = ann.read_until("Round 1: ")
  ann.say("bet A1")
  _ = ann.read_until("1 new bet.")
  host.say("hold")
  _ = bob.read_until("on hold.")
  ann.close()
  host.close()

  _crowd = crowd_in()
  _ = tasks.sleep(15s)
  host = Client()
  host.say("host theodolite")
  _ = host.read_until("You are the host.")
  ann = Client()
  ann.say(comeback)
  _ = ann.read_until("Welcome back, ann.")
  bob.say("status")
  _ = bob.read_until("Round 1 is on hold")
  if exec.stop(server, :term, 10s) is not :exited(0) { panic("the server didn't stop cleanly") }
}
