// Resumes the built program with 1,000 trials in the largest town, reads through them all, and
// moves a cone to make one more.
import io
import random
import /src/app { App }
import /src/logbook { Logbook }
import /src/names
import /src/saves
import /src/traffic { Traffic }
import ./driving { play, wait_for }

fn thousand_trials(opening: Traffic) -> Logbook {
  var logbook = Logbook(), traffic = copy opening, rng = random.new(1)
  while logbook.trials.size < 1000 {
    if traffic.closed.size == 6 { traffic.reopen(traffic.closed[0]) }
    road = rng.below(traffic.roads.size)
    if traffic.closed.has(road) { continue }
    traffic.close(road) catch _ { continue }
    traffic.settle()
    logbook.record(traffic)
  }

  logbook
}

fn main() {
  app = App(8)
  logbook = thousand_trials(app.game.traffic)
  ranked = logbook.ranked()
  var saved = app.saved()
  saved.game.trials = logbook.saved()
  saved.game.starred = ranked[0].traffic.saved()
  io.save(".woman-with-cones", saves.encode(saved))

  play((terminal, edit screen) => {
    wait_for(terminal, edit screen, "The Woman with Cones")
    terminal.add("\rb".bytes)
    start = Clock.monotonic()
    for rank in 1..=1000 {
      wait_for(terminal, edit screen, "Logbook  {rank} of 1000")
      terminal.add("j".bytes)
    }

    // It has to keep up with a key that's held down.
    per_key = (Clock.monotonic() - start) / 1000
    if per_key > 30ms { panic("each key took {per_key}") }
    terminal.add("\r".bytes)
    wait_for(terminal, edit screen, "your trial of {names.exact_hours(ranked[999].seconds)}")

    terminal.add("lm".bytes)
    wait_for(terminal, edit screen, "You move a cone")
    terminal.add("w".bytes)
    wait_for(terminal, edit screen, "The traffic has settled")
    terminal.add("b".bytes)
    wait_for(terminal, edit screen, "Logbook  1 of 1001")
  })
}
