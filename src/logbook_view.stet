// Draws the logbook's list of trials, which takes the panel's place.
import extra/tui { Frame }
import ./logbook { Trial }
import ./names
import ./palette

const size = (22, 18)
const first_row = 2
const trials_shown = size.1 - first_row

pub fn draw(trials: [Frozen<Trial>], chosen: Size) -> Frame {
  var frame = Frame.new(size)
  frame.put(0, 1, "Logbook", palette.strong)
  if trials.is_empty() { return frame }
  frame.append("  {chosen + 1} of {trials.size}", palette.faint)

  // The chosen trial stays in the middle, except near the ends of the list.
  first = (chosen - trials_shown / 2).clamp(0, max(trials.size - trials_shown, 0))
  for row, trial in trials[first..].first_items(trials_shown) {
    (mark, style) = if first + row == chosen { (">", palette.chosen) } else { (" ", palette.plain) }
    total = names.exact_hours(trial.seconds).pad_start(9)
    cones = trial.traffic.closed.size.with_noun("cone", "cones")
    frame.put(0, first_row + row, "{mark} {total}  {cones}", style)
  }

  frame
}
