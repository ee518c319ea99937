// The sentences under the map.
import ./game { Game }
import ./names { minutes }

// Where she is, and how the road's time comes from its count.
pub fn whereabouts(game: Game) -> Text {
  index = game.road() else return "At a junction, you count the cars on each road that meets here."
  name = names.road(game.town, index)
  if game.traffic.closed.has(index) { return "{name} is closed." }

  kind = game.traffic.roads[index].kind
  cars = game.traffic.cars_on(index)
  sum = "{minutes(kind.seconds_when_empty)} + {cars} × {kind.seconds_per_car}s"
  "{name} has {cars.with_noun("car", "cars")}, so it takes {sum} = {minutes(game.traffic.road_seconds(index))}."
}

pub fn news(game: Game) -> Text {
  town = game.town
  match game.news {
    :nothing => ""
    :arrived => "Since the new shortcut opened, every commute in {town.name} has become longer. Which roads would they be better off without?"
    :closed(road, diverted) =>
      "You close {names.road(town, road)}, and turn back {diverted.with_noun("car", "cars")}."
    :reopened(road) => "You pick up the cone. {names.road(town, road)} is open again."
    :needs_a_road => "This is a junction. Step onto a road first."
    :no_cones_left => "All six cones are out. Go back and pick one up."
    :would_cut_off(journey) => "You can't close this one. There'd be no way from the {names.home(town, journey.home)} to the {names.workplace(town, journey.work)}."
  }
}
