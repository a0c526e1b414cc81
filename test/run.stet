// Tries the built server over real sockets. Tests of behavior and races are in src/main.tests.
import exec
import net
import settings
import streams

type Client { socket: net.Conn, lines: streams.LineReader }

fn Client.new(port: net.Port) -> Client {
  Client { socket: net.connect("127.0.0.1", port), lines: streams.LineReader.new(4096) }
}

fn Client.say(self, line: Str) { @socket.add("{line}\n") }

// Skips lines until one contains `text`, and returns that one.
fn Client.read_until(edit self, text: Str) -> Text {
  while @socket.next_line(edit @lines) {
    if @lines.line().contains(text) { return @lines.line().utf8_lossy() }
  }

  panic("the connection closed before \"{text}\"")
}

fn main() {
  program = Env.get("PROGRAM") else panic("PROGRAM isn't set")
  port = settings.port("PORT") else panic("PORT isn't set")
  command = exec.any_program(program, ["--listen", "127.0.0.1:{port}"])
  :started(server) =
    exec.start(command, exec.Start { output: :pipe }) else panic("the server didn't start")
  if Exec.stream(server, :output)?.next() is none { panic("the server didn't start") }

  var clients = List<Client>()
  for _ in 0..100 { clients.push(Client(port)) }
  for i, client in clients { client.say("join p{i}") }
  for edit client in clients { _ = client.read_until("Welcome") }

  clients.clear()
  if exec.stop(server, :term, 10s) is not :exited(0) { panic("the server didn't stop cleanly") }
}
