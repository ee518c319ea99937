// Takes over the terminal, and lets the view end, so that the game can be saved, even if the
// terminal has stopped taking output.
//
// A Screen's own provider waits forever to finish a frame, and blocks the whole program for its
// other writes. Here all output joins a backlog, and a signal ends any wait to send that.
import screen_io { ScreenIo }
import system { Stdout }
import terminal { Screen }
import unix { SignalKind }

// How long the program has to finish after a signal such as SIGTERM.
const time_to_stop = 5s

// Takes over the terminal, calls `body`, and puts the terminal back. That may block, so whatever
// has to happen even on a frozen terminal belongs in `body`. Returns its result, and the signal
// that stopped it, if one did.
pub fn take_over<R: Owned>(body: fn(Screen) -> R) -> (R, SignalKind?) {
  // `full_screen` can only return a plain value.
  var outcome: R? = none
  (_, received) = terminal.full_screen(time_to_stop, screen => {
    outcome = body(screen)
    finish_backlog()
  })

  (outcome else panic("the body has run"), received)
}

shared port Backlog = Unsent { add, contents, remove_first }
default Backlog = Unsent {}

type Unsent { bytes: List<u8> = [] }

fn Unsent.add(edit self, bytes: [u8]) { @bytes.extend(bytes) }

fn Unsent.contents(self) -> List<u8> { @bytes }

fn Unsent.remove_first(edit self, count: Size) { @bytes.remove_range(0, count) }

// Provide this inside the Screen's own provider.
pub data Display { screen: Screen }

pub Display is ScreenIo {
  forward size, palette, is_full_screen, hold, release, read

  fn write(self, text: Str) { Backlog.add(text) }

  fn draw(self, text: Str) -> ScreenIo.draw {
    Backlog.add(text)
    _ = send_backlog()
    :done
  }

  // After a SIGCONT, the Screen writes to take the terminal back.
  fn wait_for_resize(self) -> ScreenIo.wait_for_resize {
    with Stdout = ToBacklog {}, ScreenIo = @screen.io() { ScreenIo.wait_for_resize() }
  }

  // The shell has to get the terminal back before the game stops, so this alone may still block.
  // That's why Ctrl-Z saves.
  fn suspend(self) -> ScreenIo.suspend {
    if send_backlog() { ScreenIo.suspend() } else { :canceled }
  }
}

// Blocks until the terminal has taken the rest of the backlog.
fn finish_backlog() {
  unsent = Backlog.contents()
  Stdout.write(unsent)
  Backlog.remove_first(unsent.size)
}

// Returns false if it was interrupted.
fn send_backlog() -> Bool {
  unsent = Backlog.contents()

  // `more_ms` is how long a write that's partly done may go on after a signal. That would only
  // delay the last save, since the rest stays in the backlog and is sent afterward.
  sent = match Stdout.write_unbuffered(unsent, more_ms: 0) {
    // A terminal that has closed will never take it, and the view ends at its next read.
    :done | :failed(_) => unsent.size
    :torn(count) => count
    :canceled | :timed_out | :malformed => 0
  }

  Backlog.remove_first(sent)
  sent == unsent.size
}

type ToBacklog {}

ToBacklog is Stdout {
  forward write_unbuffered

  fn write(self, data: [u8]) { Backlog.add(data) }

  fn flush(self) -> Stdout.flush { :done }
}
