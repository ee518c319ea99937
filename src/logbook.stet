// The arrangements of cones that she has tried in one town, and the best that each has given.
import ./traffic { SavedTraffic, Traffic }

// Traffic that settled with at least one cone out.
pub type Trial { pub readonly traffic: Traffic, pub readonly seconds: Int }
  claim @traffic.snapshot().is_everyone_content() and not @traffic.closed.is_empty()
  claim @seconds == @traffic.total_time()

pub fn Trial.drivers_slower_than(self, opening: Traffic) -> Int {
  var slower = 0
  for driver in 0..@traffic.drivers.size {
    if @traffic.journey_seconds(driver) > opening.journey_seconds(driver) { slower += 1 }
  }

  slower
}

pub type Logbook {
  // In the order that their sets of roads were first entered. They're frozen because the whole game
  // is copied at every key and tick.
  pub readonly trials: List<Frozen<Trial>> = [],
}
  // Each set of closed roads has one trial.
  claim every i, trial in @trials {
    every j in 0..i {
      not is_same_set(@trials[j].traffic.closed, trial.traffic.closed)
    }
  }

pub fn Logbook.new() -> Logbook { Logbook {} }

// Enters this traffic, unless the same roads have already given a total that's as low.
pub fn Logbook.record(edit self, traffic: Traffic) {
  proved require traffic.snapshot().is_everyone_content(), not traffic.closed.is_empty()

  seconds = traffic.total_seconds()
  if @find(traffic.closed) is some(index) {
    if seconds < @trials[index].seconds { @trials[index] = Frozen.of(Trial { traffic, seconds }) }
  } else {
    @trials.push(Frozen.of(Trial { traffic, seconds }))
  }
}

fn Logbook.find(self, closed: [Size]) -> Size? {
  @trials.find_where(trial => {
    tried = trial.traffic.closed
    tried.all(road => closed.has(road)) and closed.all(road => tried.has(road))
  })
}

// The trials as she reads them: by lowest total, then fewest cones, then which was first entered.
pub fn Logbook.ranked(self) -> List<Frozen<Trial>> {
  @trials.sorted_by(trial => (trial.seconds, trial.traffic.closed.size))
}

// This traffic's roads have a trial, and its total is at least as low.
pub fn Logbook.covers(self, traffic: Traffic) -> Bool {
  @find(traffic.closed) is some(index) and @trials[index].seconds <= traffic.total_seconds()
}

pub fn Logbook.saved(self) -> List<SavedTraffic> { @trials.map(trial => trial.traffic.saved()) }

// Returns none unless each is a trial in the town that opened like this, with a set of its own.
pub fn Logbook.restore(opening: Traffic, saved: [SavedTraffic]) -> Logbook? {
  var logbook = Logbook()
  for entry in saved {
    traffic = try opening.restored(entry)
    if traffic.closed.is_empty() or not traffic.is_settled() { return none }
    if logbook.find(traffic.closed) is not none { return none }
    logbook.record(traffic)
  }

  logbook
}

spec fn is_same_set(some_roads: [Size], others: [Size]) -> Bool {
  (every road in some_roads { others.has(road) }) and every road in others { some_roads.has(road) }
}
