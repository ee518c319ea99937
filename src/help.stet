// The page that tells the story and explains the keys.
import extra/tui { Frame }
import ./palette

const story = """
  Since the new shortcut opened, every commute has become longer. Each
  driver takes the route that's quickest for him, and between them they
  jam the narrow lanes. Some roads would do more good closed.

  You have six cones. With each step you take, a few drivers think again.
  Close roads, let the traffic settle, and bring the total travel time
  down to the target. Everyone must still be able to get to work.
  """

const keys: List<(Text, Text)> = [
  ("arrows, hjkl", "walk, counting the cars that you pass"),
  ("a", "ask a driver his route; again for another, Esc to hide it"),
  ("space", "set a cone down on your road, or pick it up"),
  ("m", "move your latest cone to your road, from wherever it is"),
  (". and w", "stand for one step, or wait until the traffic settles"),
  ("t", "ring the county surveyor for a tip"),
  ("b", "read your logbook of trials, and go back to one"),
  ("r, n and p", "restart this town, or go to the next or previous one"),
  ("? and q", "show this page, or quit"),
]

pub fn draw(size: (Int, Int)) -> Frame {
  var frame = Frame.new(size)
  frame.put(4, 1, "▲ ▲ ▲  The Woman with Cones  ▲ ▲ ▲", palette.cone)
  for row, line in story.lines() { frame.put(4, 3 + row, line, palette.plain) }
  for row, (key, meaning) in keys {
    frame.put(4, 11 + row, key, palette.strong)
    frame.put(18, 11 + row, meaning, palette.plain)
  }

  frame.put(4, 21, "@", palette.worker)
  frame.append(" you   ", palette.plain)
  frame.append("⌂", palette.home)
  frame.append(" homes   ", palette.plain)
  frame.append("■", palette.workplace)
  frame.append(" work   ▸ cars   42 your count   42? an old count", palette.plain)
  frame.put(
    4,
    22,
    "A road takes its own time, plus a little for each car. Red ones are jammed.",
    palette.plain,
  )
  frame.put(4, 23, "Press Enter to go out on the streets.", palette.faint)
  frame
}
