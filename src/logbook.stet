// The arrangements of cones that she has tried in one town, and the best that each has given.
import ./traffic { SavedTraffic, Traffic }

// Traffic that settled with at least one cone out.
pub type Trial { pub readonly traffic: Traffic, pub readonly seconds: Int }
  claim @traffic.snapshot().is_everyone_content() and not @traffic.closed.is_empty()
  claim @seconds == @traffic.total_time()

pub fn Trial.drivers_slower_than(self, opening: Traffic) -> Int {
  var slower = 0
  for driver in 0..@traffic.drivers.size {
    if @traffic.journey_seconds(driver) > opening.journey_seconds(driver) { slower += 1 }
  }

  slower
}

pub type Logbook {
  // In the order that their sets of roads were first entered. They're frozen because the whole game
  // is copied at every key and tick.
  pub readonly trials: List<Frozen<Trial>> = [],
}
  // Each set of closed roads has one trial.
  claim every i, trial in @trials {
    every j in 0..i {
      not is_same_set(@trials[j].traffic.closed, trial.traffic.closed)
    }
  }

pub fn Logbook.new() -> Logbook { Logbook {} }

// Enters this traffic, unless the same roads have already given a total that's as low.
pub fn Logbook.record(edit self, traffic: Traffic) {
  proved require traffic.snapshot().is_everyone_content(), not traffic.closed.is_empty()
  claim @has_trial_as_good_as(traffic)
  claim if (old self).has_trial_as_good_as(traffic) { self == old self }

  // No trial is lost or moved, and one is replaced just when its roads give a strictly lower total.
  claim @trials.size >= (old @trials).size and every i, trial in old @trials {
    if is_same_set(trial.traffic.closed, traffic.closed) and traffic.total_time() < trial.seconds {
      @trials[i].traffic == traffic
    } else {
      @trials[i] == trial
    }
  }

  // A set that's new goes at the end.
  claim if any trial in old @trials { is_same_set(trial.traffic.closed, traffic.closed) } {
    @trials.size == (old @trials).size
  } else {
    @trials.size == (old @trials).size + 1 and @trials[@trials.size - 1].traffic == traffic
  }

  seconds = traffic.total_seconds()
  if @find(traffic.closed) is some(index) {
    if seconds < @trials[index].seconds { @trials[index] = Frozen.of(Trial { traffic, seconds }) }
  } else {
    @trials.push(Frozen.of(Trial { traffic, seconds }))
  }
}

fn Logbook.find(self, closed: [Size]) -> Size? {
  @trials.find_where(trial => {
    tried = trial.traffic.closed
    tried.all(road => closed.has(road)) and closed.all(road => tried.has(road))
  })
}

// The trials as she reads them: by lowest total, then fewest cones, then which was first entered.
pub fn Logbook.ranked(self) -> List<Frozen<Trial>> {
  claim is_permutation(result, @trials)
  claim every i in 1..result.size {
    (above, below) = (result[i - 1], result[i])
    above.seconds < below.seconds
      or (above.seconds == below.seconds and above.traffic.closed.size <= below.traffic.closed.size)
  }

  @trials.sorted_by(trial => (trial.seconds, trial.traffic.closed.size))
}

// This traffic's roads have a trial, and its total is at least as low.
pub fn Logbook.covers(self, traffic: Traffic) -> Bool {
  claim result == @has_trial_as_good_as(traffic)

  @find(traffic.closed) is some(index) and @trials[index].seconds <= traffic.total_seconds()
}

pub fn Logbook.saved(self) -> List<SavedTraffic> {
  claim @is_saved_as(result)

  @trials.map(trial => trial.traffic.saved())
}

// Returns none unless each is a trial in the town that opened like this, with a set of its own.
pub fn Logbook.restore(opening: Traffic, saved: [SavedTraffic]) -> Logbook? {
  claim if result is some(restored) { restored.is_about(opening) and restored.is_saved_as(saved) }

  // Whatever logbook was saved, it's accepted and comes back the same.
  claim every original: Logbook {
    if original.is_about(opening) and original.is_saved_as(saved) { result == original }
  }

  var logbook = Logbook()
  for index, entry in saved {
    invariant logbook.is_about(opening) and logbook.is_saved_as(saved[..index])

    traffic = try opening.restored(entry)
    if traffic.closed.is_empty() or not traffic.is_settled() { return none }
    if logbook.find(traffic.closed) is not none { return none }
    logbook.record(traffic)
  }

  logbook
}

pub spec fn Logbook.has_trial_as_good_as(self, traffic: Traffic) -> Bool {
  any trial in @trials {
    is_same_set(trial.traffic.closed, traffic.closed) and trial.seconds <= traffic.total_time()
  }
}

pub spec fn Logbook.keeps_the_best_of(self, before: Logbook) -> Bool {
  @trials.size >= before.trials.size and every i, trial in before.trials {
    @trials[i] == trial
      or (is_same_set(@trials[i].traffic.closed, trial.traffic.closed)
        and @trials[i].seconds < trial.seconds)
  }
}

// Any trial that's new or has been replaced is this traffic.
pub spec fn Logbook.gains_at_most(self, traffic: Traffic, before: Logbook) -> Bool {
  every i, trial in @trials { before.trials.get(i) == trial or trial.traffic == traffic }
}

// Every trial was in the town that opened like this.
pub spec fn Logbook.is_about(self, opening: Traffic) -> Bool {
  every trial in @trials { trial.traffic.has_same_town_as(opening) }
}

pub spec fn Logbook.is_saved_as(self, saved: [SavedTraffic]) -> Bool {
  @trials.size == saved.size and every i, trial in @trials { trial.traffic.is_saved_as(saved[i]) }
}

spec fn is_same_set(some_roads: [Size], others: [Size]) -> Bool {
  (every road in some_roads { others.has(road) }) and every road in others { some_roads.has(road) }
}
