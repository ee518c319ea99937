// She has a trial in the first town, and has gone on to the second.
fn sample() -> App {
  var app = App(1)
  app.game.walk(:east)
  app.game.use_cone()
  while not app.game.is_settled { app.game.pass_time() }
  app.game.move_on()
  app.travel(1)
  app.game.take_tip()
  app.game.move_on()
  app
}

test "a save reads back with every town as it was" {
  app = sample()
  expect decode(encode(app.saved())) == app
}

test "a save that's cut short, added to or changed anywhere is damaged" {
  contents = encode(sample().saved())
  expect decode(contents + [0]) fails BadSave.damaged
  for at in 0..contents.size {
    expect decode(contents[..at]) fails BadSave.damaged
    var changed = copy contents
    changed[at] ^= 1
    expect decode(changed) fails BadSave.damaged
  }
}

test "a save breaks a rule if it has a town twice, or one town's traffic in another" {
  var saved = sample().saved()
  saved.left[each(1, 2, 3)] = saved.game
  expect decode(encode(saved)) fails BadSave.breaks_a_rule
}
