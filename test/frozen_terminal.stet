// Stops reading the built program's terminal, ends the program by a signal, and then resumes.
import exec { Exec }
import io
import tasks
import unix { SignalKind }
import ./driving { play, wait_for }

fn cone_goose_lane_and_freeze(signal: SignalKind) {
  driving.start((child, terminal, edit screen) => {
    wait_for(terminal, edit screen, "The Woman with Cones")
    terminal.add("\rpttl ".bytes)
    wait_for(terminal, edit screen, "Goose Lane is closed.")

    // The moving arrows fill the terminal's buffer in about a second.
    _ = tasks.sleep(6s)
    if Exec.signal(child, signal, false) is not :done { panic("it couldn't be signaled") }
    ending = tasks.limit_waits(20s, () => exec.wait_for_end(child))
    if ending != :killed(signal.number) { panic("it didn't end by {signal}") }
  })
}

fn main() {
  for signal in [SignalKind.term, SignalKind.hup] {
    io.remove(".woman-with-cones")
    cone_goose_lane_and_freeze(signal)
    play((terminal, edit screen) => {
      wait_for(terminal, edit screen, "The Woman with Cones")
      terminal.add("\r".bytes)
      wait_for(terminal, edit screen, "q quit")
      shown = screen.frame(0).text()
      expected = ["town 8 of 8", "Goose Lane is closed.", "▲ ▲ ▲ ▲ ▲ ·", "×", "31h 31m", "Shifting"]
      for text in expected {
        if shown.count(text) != 1 { panic("after {signal}, it didn't show {text}, but {shown}") }
      }
    })
  }
}
