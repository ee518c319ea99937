// What a save keeps of her work in one town, and how she takes it up again.
part of game

// Whatever can be worked out again is left out, such as her stars and the trials' totals.
pub data SavedGame {
  traffic: SavedTraffic,
  starred: SavedTraffic,
  trials: List<SavedTraffic>,
  spot: Spot,
  notebook: Map<Size, Count>,
  tips_taken: Size,
  baseline_seconds: Int?,
}

pub fn Game.saved(self) -> SavedGame {
  claim @is_saved_as(result)

  SavedGame {
    traffic: @traffic.saved(),
    starred: @starred.value.saved(),
    trials: @logbook.saved(),
    spot: @spot,
    notebook: @notebook,
    tips_taken: @tips_taken,
    baseline_seconds: @baseline_seconds,
  }
}

// Returns none if the saved game breaks a rule.
pub fn Game.resume(take town: Town, saved: SavedGame) -> Game? {
  claim if result is some(game) {
    game.town == town and game.is_saved_as(saved) and game.news is :nothing
  }

  SavedGame { spot, notebook, tips_taken, baseline_seconds, .. } = saved
  traffic = try town.opening.restored(saved.traffic)
  starred = try town.opening.restored(saved.starred)
  logbook = try Logbook.restore(town.opening, saved.trials)
  if not could_have_counted(notebook, traffic) { return none }
  if tips_taken > town.closures.size + 1 { return none }
  if baseline_seconds is some(seconds) and seconds < 0 { return none }

  // She's on the streets, and has counted what she can see.
  in_sight = spot.roads_in_sight(traffic.roads)
  if in_sight.is_empty() { return none }
  if not in_sight.all(road => notebook.get(road) is some(count) and count.is_fresh) { return none }

  // Her stars came from settled traffic, and no settled traffic is still owed a star or a trial.
  if not starred.is_settled() { return none }
  stars = score.stars(town, starred.total_seconds())
  if logbook.trials.any(trial => score.stars(town, trial.seconds) > stars) { return none }
  is_settled = traffic.is_settled()
  if is_settled {
    if score.stars(town, traffic.total_seconds()) > stars { return none }
    if not (traffic.closed.is_empty() or logbook.covers(traffic)) { return none }
  }

  Game {
    town,
    traffic,
    spot,
    notebook,
    news: :nothing,
    tips_taken,
    is_settled,
    baseline_seconds,
    stars,
    starred: Frozen.of(starred),
    logbook,
  }
}

fn could_have_counted(notebook: Map<Size, Count>, traffic: Traffic) -> Bool {
  notebook.all((road, count) => {
    road < traffic.roads.size
      and 0 <= count.cars <= traffic.drivers.size
      and (not count.is_fresh or count.cars == traffic.cars_on(road))
  })
}

spec fn Game.is_saved_as(self, saved: SavedGame) -> Bool {
  @traffic.is_saved_as(saved.traffic)
    and @starred.value.is_saved_as(saved.starred)
    and @logbook.is_saved_as(saved.trials)
    and @spot == saved.spot
    and identical(@notebook, saved.notebook)
    and @tips_taken == saved.tips_taken
    and @baseline_seconds == saved.baseline_seconds
}

// Saving and resuming changes nothing but her last message.
pub proof fn resuming_changes_nothing(game: Game) {
  claim if Game.resume(game.town, game.saved()) is some(resumed) {
    identical(resumed, Game { ..game, news: :nothing })
  }
}

// The checks never shut her out of her own save, if she's on the streets and has counted there.
pub proof fn her_own_save_is_accepted(game: Game, saved: SavedGame) {
  require game.is_saved_as(saved)

  spec in_sight = game.spot.roads_in_sight(game.traffic.roads)
  claim if not in_sight.is_empty()
      and (every road in in_sight { game.notebook.get(road) is some(count) and count.is_fresh }) {
    Game.resume(game.town, saved) is not none
  }
}
