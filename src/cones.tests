import random
import ./names
import ./playing { road_named }
import ./words

test "a cone closes her road, and she can pick it up again" {
  var game = first_town()
  shortcut = game.town.closures[0]
  cars = game.traffic.cars_on(shortcut)
  game.use_cone_on(shortcut)
  expect game.news == :closed(shortcut, cars) and game.traffic.closed == [shortcut]
  game.use_cone()
  expect game.news == :reopened(shortcut) and game.traffic.closed.is_empty()
}

test "a cone can't go on a junction" {
  var game = first_town()
  game.use_cone()
  expect game.news is :needs_a_road and game.traffic.closed.is_empty()
}

test "she's told whom a cone would cut off" {
  var game = first_town()
  for road in [0, 1] { game.use_cone_on(road) }
  expect game.news == :would_cut_off(game.town.commutes[0]) and game.traffic.closed == [0]
}

test "she's told when she's out of cones" {
  var game = Game(town.load(8))
  for road in game.town.closures + [0] { game.use_cone_on(road) }
  expect game.news is :no_cones_left
}

// Expects the move to be refused with nothing changed, and the refusal to go once time passes.
fn Game.check_move_refused(edit self, reason: News) {
  before = self
  @move_cone()
  expect self == Game { ..before, news: reason }
  @pass_time()
  expect @news is :nothing
}

test "a move needs a cone out, then a road, then an open one that nobody depends on" {
  var game = first_town()
  game.check_move_refused(:no_cone_out)
  game.stand_on(0)
  game.check_move_refused(:no_cone_out)

  shortcut = game.town.closures[0]
  for road in [0, shortcut] { game.use_cone_on(road) }
  game.spot = walk.spot_of(0)
  game.check_move_refused(:needs_a_road)
  game.stand_on(each(0, shortcut))
  game.check_move_refused(:already_closed)
  game.stand_on(1)
  game.check_move_refused(:would_cut_off(game.town.commutes[0]))
}

test "a move takes the cone that was most recently placed, of those still out" (seed: u32) {
  var rng = random.new(seed)
  var game = Game(town.load(rng.between(1, 4)))

  // When each road got its cone, or 0 if it has none.
  var placed_at = List.filled(game.traffic.roads.size, 0)
  for now in 1..=30 {
    road = rng.below(placed_at.size)
    if rng.below(2) == 0 { game.use_cone_on(road) } else { game.move_cone_to(road) }
    if game.news is :moved(from, _, _) {
      expect from == placed_at.find_max_by(time => time)
      placed_at[from] = 0
    }

    if game.news is :moved(_, _, _) | :closed(_, _) { placed_at[road] = now }
    if game.news is :reopened(_) { placed_at[road] = 0 }
    for other, time in placed_at { expect game.traffic.closed.has(other) == (time > 0) }
  }
}

test "after going back, the latest cone is the one that was latest in the trial's traffic" {
  var game = Game(town.load(2))
  game.try_cones(["Malt Avenue", "Ferry Alley"])
  game.start_over()

  // The same roads in the other order are no better, so the first traffic stays in the logbook.
  game.try_cones(["Ferry Alley", "Malt Avenue"])
  game.go_back(1)
  game.move_cone_to(road_named(game, "Rope Street"))
  expect game.traffic.closed.map(road => names.road(game.town, road))
    == ["Malt Avenue", "Rope Street"]
}

test "a move enters no trial on the way, where picking the cone up would" {
  var game = Game(town.load(2))
  game.use_cone_on(road_named(game, "Ferry Alley"))
  for _ in 0..7 { game.pass_time() }
  game.try_cones(["Hatter Street"])

  var lifted = copy game
  lifted.use_cone()
  game.move_cone_to(road_named(game, "Rope Street"))
  best = total_of(28, 40, 14)
  expect lifted.listing() == [(best, 1), (best, 2)] and game.listing() == [(best, 2), (best, 2)]
}

test "between any two roads, the report of a move leaves a line free for the verdict" {
  var game = Game(town.load(each(1..=8)))
  for from in 0..game.traffic.roads.size {
    for to in 0..game.traffic.roads.size {
      game.news = :moved(from, to, game.traffic.drivers.size)
      expect words.news(game).lines()[0].char_count() <= 78
    }
  }
}
