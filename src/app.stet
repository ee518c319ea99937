// What lasts from the start of the program to its end.
import bytes { Bytes }
import ./atlas { blueprints }
import ./game { Game, SavedGame }
import ./town { TownNumber }

// In the logbook, `chosen` is her place in its list.
pub type Page = help | streets | logbook(chosen: Size)

pub type App {
  pub readonly number: TownNumber,
  pub game: Game,
  // The other towns that she has been to, each as she left it.
  pub readonly left: Map<TownNumber, Game> = Map(),
  // Time is passing by itself, until the traffic settles or she does something else.
  pub is_waiting: Bool = false,
  pub page: Page = :help,
  // The latest try at saving failed.
  pub has_save_failed: Bool = false,
}
  // No town is in two places, so none has its stars counted twice.
  claim not @left.has(@number)

pub spec fn App.stars_earned(self) -> Int { @game.stars + @left.values().sum(visit => visit.stars) }

// A town that she has been to, as it is now.
spec fn App.visit_to(self, number: TownNumber) -> Game? {
  if number == @number { @game } else { @left.get(number) }
}

pub fn App.new(number: TownNumber) -> App { App { number, game: Game(town.load(number)) } }

// Goes this many towns forward or back. After the last town comes the first.
pub fn App.travel(edit self, distance: Int) {
  claim @stars_earned() == (old self).stars_earned()

  // Every town stays as she left it.
  claim every number: TownNumber {
    (old self).visit_to(number) is none or identical(@visit_to(number), (old self).visit_to(number))
  }

  @left[@number] = @game
  @number = (@number - 1 + distance).floor_mod(blueprints.size) + 1
  @game = @left.swap_remove(@number) else Game(town.load(@number))
}

pub fn App.total_stars(self) -> Int {
  claim result == @stars_earned()

  @game.stars + @left.values().sum(visit => visit.stars)
}

pub fn App.start_waiting(edit self) {
  @game.dismiss_news()
  @is_waiting = true
}

// One beat of a wait.
pub fn App.keep_waiting(edit self) {
  @game.pass_time()
  @is_waiting = not @game.is_settled
}

// Moves this far down the open logbook, unless that's past an end.
pub fn App.choose_trial(edit self, distance: Int) {
  :logbook(chosen) = @page else return
  if 0 <= chosen + distance < @game.logbook.trials.size { @page = :logbook(chosen + distance) }
}

// Closes the logbook, and goes back to the chosen trial if there is one.
pub fn App.go_back(edit self) {
  :logbook(chosen) = @page else return
  @page = :streets
  if not @game.logbook.trials.is_empty() { @game.go_back(chosen) }
}

pub data SavedApp { number: TownNumber, game: SavedGame, left: Map<TownNumber, SavedGame> }
pub SavedApp is Bytes { is_saved = true }

pub fn App.saved(self) -> SavedApp {
  var left = Map<TownNumber, SavedGame>()
  for number, visit in @left { left[number] = visit.saved() }
  SavedApp { number: @number, game: @game.saved(), left }
}

// Returns none if any town's game breaks a rule.
pub fn App.resume(saved: SavedApp) -> App? {
  if saved.left.has(saved.number) { return none }
  var left = Map<TownNumber, Game>()
  for number, visit in saved.left { left[number] = try Game.resume(town.load(number), visit) }
  App { number: saved.number, game: try Game.resume(town.load(saved.number), saved.game), left }
}
