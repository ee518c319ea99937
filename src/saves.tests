import ./names
import ./playing { settle }
import ./words

// She has a trial in the first town, and has gone on to the second.
fn sample() -> App {
  var app = App(1)
  app.game.walk(:east)
  app.game.use_cone()
  settle(edit app.game)
  app.game.dismiss_news()
  app.travel(1)
  app.game.take_tip()
  app.game.dismiss_news()
  app
}

test "a save reads back with every town as it was" {
  app = sample()
  expect decode(encode(app.saved())) == app
}

test "a save that's cut short, added to or changed anywhere is damaged" {
  contents = encode(sample().saved())
  expect decode(contents + [0]) fails BadSave.damaged
  for at in 0..contents.size {
    expect decode(contents[..at]) fails BadSave.damaged
    var changed = copy contents
    changed[at] ^= 1
    expect decode(changed) fails BadSave.damaged
  }
}

test "a save breaks a rule if it has a town twice, or one town's traffic in another" {
  var saved = sample().saved()
  saved.left[each(1, 2, 3)] = saved.game
  expect decode(encode(saved)) fails BadSave.breaks_a_rule
}

// The game wrote this before it had `m`. In town 4 she coned Eel Lane and then Quarry Street,
// restarted and took two tips. She also left a cone on Jubilee Alley, in town 1.
const first_version: [u8] = embed "first_version.save"

test "a save from before m resumes with nothing lost, and knows which cones were latest" {
  var app = decode(first_version)
  expect encode(app.saved()) == first_version
  expect app.number == 4 and app.game.tips_taken == 2 and app.game.logbook.trials.size == 2
  closed = app.game.logbook.trials[1].traffic.closed
  expect closed.map(road => names.road(app.game.town, road)) == ["Eel Lane", "Quarry Street"]

  app.travel(-3)
  expect app.game.stars == 3
  for _ in 0..3 { app.game.walk(:north) }
  app.game.move_cone()
  expect words.news(app.game).contains("from Jubilee Alley to")
}
