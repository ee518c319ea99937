// What lasts from the start of the program to its end.
import ./game { Game }
import ./town { TownNumber }

pub data App { number: TownNumber, game: Game }

pub fn App.new(number: TownNumber) -> App { App { number, game: Game(town.load(number)) } }
