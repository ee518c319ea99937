// The logbook's page: the list of trials in the panel's place, and the chosen one on the map.
import extra/tui { Frame }
import ./game { Game }
import ./layout { Contents }
import ./logbook { Trial }
import ./map_view
import ./names
import ./palette
import ./words

const list_size = (22, 18)
const first_row = 2
const trials_shown = list_size.1 - first_row

const key_reminder = "↓↑ choose  Enter go back to this trial  Esc or b close  q quit"

pub fn contents(game: Game, chosen: Size) -> Contents {
  trials = game.logbook.ranked()
  (map, caption, message) = if trials.is_empty() {
    (map_view.draw_still(game, game.traffic), words.empty_logbook, words.how_to_enter_a_trial)
  } else {
    trial = trials[chosen].value
    (
      map_view.draw_still(game, trial.traffic),
      words.verdict_on(game.town, trial),
      words.closures_in(game.town, trial),
    )
  }

  Contents { map, beside_map: draw_list(trials, chosen), caption, message, keys: key_reminder }
}

fn draw_list(trials: [Frozen<Trial>], chosen: Size) -> Frame {
  var frame = Frame.new(list_size)
  frame.put(0, 1, "Logbook", palette.strong)
  if trials.is_empty() { return frame }
  frame.append("  {chosen + 1} of {trials.size}", palette.faint)

  // The chosen trial stays in the middle, except near the ends of the list.
  first = (chosen - trials_shown / 2).clamp(0, max(trials.size - trials_shown, 0))
  for row, trial in trials[first..].first_items(trials_shown) {
    (mark, style) = if first + row == chosen { (">", palette.chosen) } else { (" ", palette.plain) }
    total = names.exact_hours(trial.seconds).pad_start(9)
    cones = trial.traffic.closed.size.with_noun("cone", "cones")
    frame.put(0, first_row + row, "{mark} {total}  {cones}", style)
  }

  frame
}
