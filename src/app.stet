// What lasts from the start of the program to its end.
import ./game { Game }
import ./town { TownNumber }

pub data App {
  number: TownNumber,
  game: Game,
  // Time is passing by itself, until the traffic settles or she does something else.
  is_waiting: Bool = false,
}

pub fn App.new(number: TownNumber) -> App { App { number, game: Game(town.load(number)) } }

pub fn App.start_waiting(edit self) {
  @game.move_on()
  @is_waiting = true
}

// One beat of a wait.
pub fn App.keep_waiting(edit self) {
  @game.pass_time()
  @is_waiting = not @game.is_settled
}
