// Makes closing the server's terminal stop the game as Ctrl-C does.
import sockets
import tasks
import unix { Process, ProcessControl }

// The listener only shuts down for SIGTERM or SIGINT, so while `serve` runs, a SIGHUP is passed on
// as a SIGTERM. Under nohup, none arrives. Only main's own task may call this.
pub fn as_sigterm<R: Owned>(serve: fn() -> R) -> R {
  sockets.receive_signals([:hup], hangups => tasks.cancel_when(serve, () => {
    while hangups.next() is not none { terminate_self() }
  }))
}

pub fn terminate_self() {
  claim before ProcessControl.signal(target, kind) { Process.pid returned target and kind is :term }

  // Stet can't signal process 1, so a container's first process plays on.
  pid = Process.pid()
  if pid > 1 { _ = ProcessControl.signal(pid, :term) }
}
