// What she was last told, and when that's still true. src/words.stet puts it into sentences.
part of game

// The last thing that happened that she should be told about.
pub type News =
  | nothing
  | arrived
  | closed(road: Size, diverted: Int)
  | reopened(road: Size)
  | moved(from: Size, to: Size, diverted: Int)
  | asked(driver: Size)
  | nobody_to_ask
  | tip
  | needs_a_road
  | no_cones_left
  | no_cone_out
  | already_closed
  | would_cut_off(Journey)
  | went_back

// She couldn't do what she tried to, and nothing has changed.
table is_refusal(news: News) -> Bool {
  :nobody_to_ask or :needs_a_road or :no_cone_out         => true
  :no_cones_left or :already_closed or :would_cut_off(_)  => true
  :closed(_, _) or :reopened(_) or :moved(_, _, _)        => false
  :nothing or :arrived or :asked(_) or :tip or :went_back => false
}

// Lets go of what she was last told, so that the state of the traffic is reported in its place.
pub fn Game.dismiss_news(edit self) { @news = :nothing }

// The news is true of the town as it is now, and not just as it was when she was told.
spec fn Game.is_news_true(self) -> Bool {
  match @news {
    :closed(road, _) => @traffic.closed.has(road)
    :reopened(road) => not @traffic.closed.has(road)
    :moved(from, to, _) => not @traffic.closed.has(from) and @traffic.closed.has(to)
    :nobody_to_ask => every driver in @traffic.drivers { not @can_see(driver) }
    :needs_a_road => @road() is none
    :no_cones_left => @traffic.closed.size == 6
    :no_cone_out => @traffic.closed.is_empty()
    :already_closed => @road() is some(road) and @traffic.closed.has(road)
    :would_cut_off(journey) =>
      @road() is some(road) and has_no_route(@traffic.roads, @traffic.closed + [road], journey)
    :went_back =>
      @is_settled and @logbook.trials.any(trial => trial.traffic.snapshot() == @traffic.snapshot())
    // These are history, or else their words are worked out each time that they're shown.
    :nothing | :arrived | :asked(_) | :tip => true
  }
}
