// Plays the built program in the first town and the largest, quits, and checks that a second run
// resumes. Whole screens are tested in src/, with a ui.Session.
import ./driving { play, wait_for }

fn main() {
  play((terminal, edit screen) => {
    wait_for(terminal, edit screen, "The Woman with Cones")
    terminal.add("\r".bytes)
    wait_for(terminal, edit screen, "Little Wending")
    terminal.add("llllljjjjjjj ".bytes)
    wait_for(terminal, edit screen, "You close")

    // The town before the first is the last, which is the largest.
    terminal.add("p".bytes)
    wait_for(terminal, edit screen, "Great Standstill")
    terminal.add("l w".bytes)
    wait_for(terminal, edit screen, "The traffic has settled")
  })

  play((terminal, edit screen) => {
    wait_for(terminal, edit screen, "The Woman with Cones")
    terminal.add("\r".bytes)
    wait_for(terminal, edit screen, "Great Standstill")
    terminal.add("nb".bytes)
    wait_for(terminal, edit screen, "30:34:31  1 cone")
  })
}
