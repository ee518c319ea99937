// How places, roads, stars and times are written on the screen.
import ./roads { Junction }
import ./score { Stars, max_stars }
import ./town { Town }

// Each has four letters, so that it fits between two roads on the map.
const home_names: List<Text> = ["Elms", "Oaks", "Firs", "Yews"]
const workplace_names: List<Text> = ["Mill", "Dock", "Bank"]

// There's one for each road that the grid has room for.
const road_names = """
  Abbey Baker Chapel Dyers Ferry Glebe Hatter Ivy Jubilee Kiln Lark Malt Nettle Orchard Pound Quarry
  Rope Salt Tanner Union Vicar Well Yeoman Anchor Bell Cooper Drovers Eel Fuller Goose Hop Inkle Juniper
  Kettle Lamb Mercer Needle Otter
  """

const first_names = "Ada Bert Cleo Dev Edna Femi Gus Hana Ivor Jo"
const surnames = "Abbott Bose Clegg Diaz Eze Finch"

// There are sixty names, one for each driver.
pub fn driver(index: Size) -> Text {
  (firsts, lasts) = (first_names.words().list(), surnames.words().list())
  "{firsts[index % firsts.size]} {lasts[index / firsts.size]}"
}

pub fn home(town: Town, junction: Junction) -> Text {
  home_names[
    town.commutes.find_where(commute => commute.home == junction) else panic("nobody lives there")
  ]
}

pub fn workplace(town: Town, junction: Junction) -> Text {
  workplace_names[
    town.commutes.find_where(commute => commute.work == junction) else panic("nobody works there")
  ]
}

pub fn road(town: Town, index: Size) -> Text {
  name = road_names.words().get(index) else panic("the grid has no more roads")
  "{name} {town.opening.roads[index].kind.title}"
}

// As in ★★☆.
pub fn stars(count: Stars) -> Text { "★".repeat(count) + "☆".repeat(max_stars - count) }

// A journey's time, as in 7:05.
pub fn minutes(seconds: Int) -> Text { "{seconds / 60}:{(seconds % 60).zero_pad(2)}" }

// A total for the whole town, in whole minutes, as in 7h 05m.
pub fn hours(seconds: Int) -> Text { "{seconds / 3600}h {(seconds / 60 % 60).zero_pad(2)}m" }

// A total to the second, as in 7:05:09.
pub fn exact_hours(seconds: Int) -> Text {
  "{seconds / 3600}:{(seconds / 60 % 60).zero_pad(2)}:{(seconds % 60).zero_pad(2)}"
}

expect exact_hours(425 * 60 + 9) == "7:05:09" and exact_hours(213) == "0:03:33"
expect minutes(425) == "7:05" and hours(425 * 60 + 59) == "7h 05m"

test "every place and road in every town has a name of its own" {
  visited = town.load(each(1..=8))
  names = List.filled_by(visited.opening.roads.size, index => road(visited, index))
  expect Set.of(names).size == names.size
  for commute in visited.commutes {
    expect home(visited, commute.home) != workplace(visited, commute.work)
  }
}
