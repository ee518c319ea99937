import random
import ./playing { settle }

test "whatever she has done, the game resumes as it was, apart from her last message" (seed: u32) {
  set_time_limit(120s)
  var rng = random.new(seed)
  var game = Game(town.load(rng.between(1, 8)))
  for _ in 0..12 {
    match rng.below(12) {
      0 => game.start_over()
      1 => game.take_tip()
      2 => settle(edit game)
      3 => if game.logbook.trials.size > 0 { game.go_back(rng.below(game.logbook.trials.size)) }
      4..=6 => game.use_cone_on(rng.below(game.traffic.roads.size))
      7..=8 => game.move_cone_to(rng.below(game.traffic.roads.size))
      else => game.walk(Direction.all[rng.below(4)])
    }

    expect Game.resume(game.town, game.saved()) == Game { ..game, news: :nothing }
  }
}

test "she resumes from every spot that she can walk to, with every tip taken" {
  set_time_limit(120s)
  var start = Game(town.load(each(1..=8)))
  for _ in 0..9 { start.take_tip() }
  start.dismiss_news()
  var reached = Set.of([start.spot]), waiting: List<Game> = [start]
  while waiting.pop() is some(game) {
    expect Game.resume(game.town, game.saved()) == game
    for direction in Direction.all {
      spot = game.spot.step(direction, game.traffic.roads) else continue
      if reached.has(spot) { continue }
      reached.add(spot)
      var next = game
      next.walk(direction)
      waiting.push(next)
    }
  }
}

type Forgery =
  | route_on_closed_road
  | route_on_closed_road_in_trial
  | off_the_streets
  | wrong_fresh_count
  | impossible_old_count
  | count_of_no_road
  | uncounted_road_in_sight
  | tip_too_many
  | negative_baseline
  | stars_from_shifting_traffic
  | trial_without_its_stars
  | shifting_trial
  | trial_without_cones
  | same_set_twice
  | missing_trial
  | beaten_trial

test "a saved game that breaks any rule is refused" {
  var game = Game(town.load(4))
  game.try_cones(["Eel Lane"])
  first_try = game.traffic.saved()
  game.try_cones(["Drovers Alley", "Drovers Alley"])
  expect Game.resume(game.town, game.saved()) is not none

  for forgery in Forgery.all {
    var saved = game.saved()
    best = copy saved.trials[1]
    busy_road = best.routes[0].roads[0]
    shifting = SavedTraffic { ..best, closed: best.closed[1..] }
    match forgery {
      :route_on_closed_road => saved.traffic.closed.push(busy_road)
      :route_on_closed_road_in_trial => saved.trials[1].closed.push(busy_road)
      :off_the_streets => saved.spot = Spot { x: 1, y: 1 }
      :wrong_fresh_count => saved.notebook[busy_road] = Count { cars: 0 }
      :impossible_old_count => saved.notebook[0] = Count { cars: 61, is_fresh: false }
      :count_of_no_road => saved.notebook[game.traffic.roads.size] = Count { cars: 0 }
      :uncounted_road_in_sight => saved.notebook = Map()
      :tip_too_many => saved.tips_taken = 4
      :negative_baseline => saved.baseline_seconds = -1
      :stars_from_shifting_traffic => saved.starred = shifting
      :trial_without_its_stars => saved.starred = first_try
      :shifting_trial => saved.trials.push(shifting)
      :trial_without_cones => saved.trials.push(game.town.opening.saved())
      :same_set_twice => saved.trials.push(SavedTraffic { ..best, closed: best.closed.reversed() })
      :missing_trial => saved.trials = [best]
      :beaten_trial => saved.trials[0] = first_try
    }

    expect (forgery, Game.resume(game.town, saved) is none) == (forgery, true)
  }
}
