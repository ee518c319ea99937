// Setting a cone down, picking it up and moving it.
part of game

// Sets a cone down on her road, or picks up the one that's there.
pub fn Game.use_cone(edit self) {
  claim if (old self).road() is some(road) {
    tells_what_happened(@news, road, old @traffic, @traffic)
  } else {
    @news is :needs_a_road and @traffic == old @traffic
  }

  // A refusal changes nothing but what she's told.
  claim @news is :closed(_, _) | :reopened(_) or identical(self, Game { ..old self, news: @news })

  var traffic = @traffic
  news = set_down_or_pick_up(edit traffic, @road())
  @change_cones(news, traffic)
}

// Moves her latest cone to the road that she's on.
pub fn Game.move_cone(edit self) {
  claim tells_of_the_move(@news, (old self).road(), old @traffic, @traffic)

  // As many cones are out as before, and all but the latest are where they were.
  claim @traffic.closed.size == (old @traffic).closed.size
  claim every i in 0..@traffic.closed.size - 1 { @traffic.closed[i] == (old @traffic).closed[i] }

  // No trial comes from the moment when the cone is in her hand.
  claim @logbook.gains_at_most(@traffic, old @logbook)

  // A refusal changes nothing but what she's told.
  claim @news is :moved(_, _, _) or identical(self, Game { ..old self, news: @news })

  var traffic = @traffic
  news = move_latest(edit traffic, @road())
  @change_cones(news, traffic)
}

// Tells her what came of Space or `m`, and puts the new traffic in place unless she was refused.
fn Game.change_cones(edit self, news: News, take traffic: Traffic) {
  proved require traffic.has_same_town_as(@traffic)
  claim if is_refusal(news) {
    identical(self, Game { ..old self, news })
  } else {
    @news == news and @traffic == traffic and @logbook.gains_at_most(traffic, old @logbook)
  }

  @news = news
  if is_refusal(news) { return }

  // The change is judged against the total when the traffic was last settled.
  if @is_settled { @baseline_seconds = @traffic.total_seconds() }
  @set_traffic(traffic)
}

fn set_down_or_pick_up(edit traffic: Traffic, her_road: Size?) -> News {
  claim if her_road is some(road) {
    tells_what_happened(result, road, old traffic, traffic)
  } else {
    result is :needs_a_road and traffic == old traffic
  }

  road = her_road else return :needs_a_road
  if traffic.closed.has(road) {
    traffic.reopen(road)
    return :reopened(road)
  }

  diverted = traffic.cars_on(road)
  refusal_of(() => traffic.close(road)) else :closed(road, diverted)
}

fn move_latest(edit traffic: Traffic, her_road: Size?) -> News {
  claim tells_of_the_move(result, her_road, old traffic, traffic)

  latest = traffic.closed.last() else return :no_cone_out
  road = her_road else return :needs_a_road
  if traffic.closed.has(road) { return :already_closed }

  diverted = traffic.cars_on(road)
  refusal_of(() => traffic.move_cone(road)) else :moved(latest, road, diverted)
}

// Tries to close a road, and returns why it can't be, if it can't.
inline fn refusal_of(close: fn() fails NoConesLeft | CutOff) -> News? {
  close() catch e {
    return match e {
      NoConesLeft(_) => :no_cones_left
      CutOff(cut_off) => :would_cut_off(cut_off.journey)
    }
  }

  none
}

// What follows is for the claims. It's kept apart from the code above, so that it can check it.

// This news is true of using a cone on her road.
spec fn tells_what_happened(news: News, her_road: Size, before: Traffic, after: Traffic) -> Bool {
  if before.closed.has(her_road) {
    return news == :reopened(her_road)
      and after.closed == before.closed.filter(other => other != her_road)
      and after.drivers == before.drivers
  }

  match news {
    :closed(road, diverted) => road == her_road
      and after.closed == before.closed + [road]
      and diverted == before.drivers.count(driver => driver.route.roads.has(road))
      and after.snapshot().has_diverted(road, before.drivers)
    :would_cut_off(journey) => after == before
      and before.drivers.any(driver => driver.journey == journey)
      and has_no_route(before.roads, before.closed + [her_road], journey)
    :no_cones_left => after == before and before.closed.size == 6
    else => false
  }
}

// This news is true of moving her latest cone to where she is.
spec fn tells_of_the_move(news: News, her_road: Size?, before: Traffic, after: Traffic) -> Bool {
  if before.closed.is_empty() { return news is :no_cone_out and after == before }
  road = her_road else return news is :needs_a_road and after == before
  if before.closed.has(road) { return news is :already_closed and after == before }

  closed = with_latest_moved(before.closed, road)
  match news {
    :moved(from, to, diverted) => from == before.closed.last()
      and to == road
      and after.closed == closed
      and diverted == before.drivers.count(driver => driver.route.roads.has(road))
      and after.snapshot().has_diverted(road, before.drivers)
    :would_cut_off(journey) => after == before
      and before.drivers.any(driver => driver.journey == journey)
      and has_no_route(before.roads, closed, journey)
    else => false
  }
}
