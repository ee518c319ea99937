// Draws the figures beside the map.
import extra/tui { Frame, Style }
import ./game { Game }
import ./names
import ./palette
import ./score { max_stars }
import ./traffic { Journey, cone_count }

const width = 21
const height = 18

pub fn draw(game: Game) -> Frame {
  // A commute of 100 minutes or more runs one cell into the margin.
  var frame = Frame.new((width + 1, height))
  total = game.traffic.total_seconds()
  opening = game.town.opening.total_seconds()
  target = score.target_seconds(game.town, max_stars)

  frame.put(0, 1, "Total travel time", palette.strong)
  put_figure(edit frame, 2, "On arrival", names.hours(opening), palette.plain)
  put_figure(edit frame, 3, "Now", names.hours(total), Style {
    ..palette.change(total - opening),
    bold: true,
  })

  put_figure(edit frame, 4, "Target", names.hours(target), palette.plain)
  put_progress(edit frame, 5, opening - total, opening - target)
  put_figure(
    edit frame,
    6,
    if game.is_settled { "Settled" } else { "Shifting…" },
    names.stars(game.stars),
    palette.star,
  )

  out = game.traffic.closed.size
  frame.put(0, 8, "Cones     ", palette.strong)
  frame.append("▲ ".repeat(cone_count - out), palette.cone)
  frame.append("· ".repeat(out), palette.faint)

  frame.put(0, 10, "Commutes", palette.strong)
  frame.put(width - 10, 10, "once   now", palette.faint)
  for index, commute in game.town.commutes { put_commute(edit frame, 11 + index, game, commute) }
  frame
}

fn put_figure(edit frame: Frame, row: Int, label: Str, figure: Str, style: Style) {
  frame.put(0, row, label, palette.plain)
  frame.put(width - figure.char_count(), row, figure, style)
}

// The bar is empty while things are worse than she found them, and full from the target on.
fn put_progress(edit frame: Frame, row: Int, saved: Int, goal: Int) {
  filled = (saved * width / goal).clamp(0, width)
  frame.put(0, row, "█".repeat(filled), palette.better)
  frame.append("░".repeat(width - filled), palette.faint)
}

// Shows a commute's average time before the shortcut opened, and now.
fn put_commute(edit frame: Frame, row: Int, game: Game, commute: Journey) {
  var drivers = 0, once = 0, now = 0
  for index, driver in game.traffic.drivers {
    if driver.journey != commute { continue }
    drivers += 1
    once += game.town.seconds_before[index]
    now += game.traffic.journey_seconds(index)
  }

  frame.put(0, row, names.home(game.town, commute.home), palette.home)
  frame.append("→", palette.faint)
  frame.append(names.workplace(game.town, commute.work), palette.workplace)
  frame.append(names.minutes(once / drivers).pad_start(6), palette.faint)
  frame.append(
    " {names.minutes(now / drivers).pad_start(5)}",
    palette.change(now / drivers - once / drivers),
  )
}
