// Finds the run that each creation continues, by rule 6, without looking at every run.
import time
import ./lineup { Lineup, Place, is_ahead }
import ./log { Row, Instant }
import ./lookout { Lookout }
import ./names { family }
import ./runs { patience_minutes }
import ./traffic { News }

// A run's latest attempt, and when that was made.
pub data End { place: Place, at: Instant }

// A run is known by its number.
pub type OpenRuns {
  pub readonly ends: Map<Size, End> = Map(),
  pub readonly lineup: Lineup = Lineup(),
  pub readonly lookout: Lookout = Lookout(),
  // When the latest creation was made.
  pub readonly clock: Instant = time.min_millis,
}
  claim @lookout.misses_none(@lineup.gone)
  claim every run, end in @ends {
    end.place.run == run and @lookout.has_try(run, end.place.name)
  }
  // A run only leaves the lineup once it's too old, or while it waits for a try to go.
  claim every run, end in @ends {
    @lineup.has(end.place) or not @is_recent(end) or @lookout.is_waiting(run, @lineup.gone)
  }

pub fn OpenRuns.new() -> OpenRuns { OpenRuns {} }

spec fn OpenRuns.is_recent(self, end: End) -> Bool { @clock - end.at <= 1_800_000 }

pub spec fn OpenRuns.has_same_tries(self, other: OpenRuns) -> Bool {
  every run: Size {
    every name: Text {
      @lookout.has_try(run, name) == other.lookout.has_try(run, name)
    }
  }
}

// Notes the moment that an object went or, with none, that it came. Each run that was watching it
// gets another turn.
fn OpenRuns.record(edit self, name: Text, went: Size?) {
  claim identical(@ends, old @ends) and @clock == old @clock and @has_same_tries(old self)
  claim every other: Text {
    @lineup.gone.get(other) == if other == name { went } else { (old @lineup.gone).get(other) }
  }

  alerted = @lookout.alert(name)
  for run in alerted {
    invariant identical(@lineup.gone, old @lineup.gone)
    invariant every other, end in @ends {
      @lineup.has(end.place)
        or not ((old @lineup).has(end.place) or (alerted.has(other) and not _rest.has(other)))
    }

    if @ends.get(run) is some(end) { @lineup.add(end.place) }
  }

  @lineup.record(name, went)
}

pub fn OpenRuns.hear(edit self, news: News) {
  claim identical(@ends, old @ends) and @clock == old @clock and @has_same_tries(old self)
  claim every name: Text {
    @lineup.gone.get(name)
      == if news.get(name) is some(went) { went } else { (old @lineup.gone).get(name) }
  }

  for name, went in news {
    invariant identical(@ends, old @ends) and @clock == old @clock and @has_same_tries(old self)
    invariant every other: Text {
      @lineup.gone.get(other)
        == if news.get(other) is some(heard) and not _rest.has(other) {
          heard
        } else {
          (old @lineup.gone).get(other)
        }
    }

    @record(name, went)
  }
}

// Whether a run of the family is recent, and has no try standing.
spec fn OpenRuns.is_free(self, end: End, stem: Text) -> Bool {
  @is_recent(end) and family(end.place.name) == stem and every name: Text {
    @lineup.gone.has(name) or not @lookout.has_try(end.place.run, name)
  }
}

// Returns the first free run of a family. The places ahead of it leave the lineup, since each is of
// a run that has gone on since, is too old, or now waits for a try to go.
fn OpenRuns.first_free(edit self, stem: Text, now: Instant) -> Size? {
  claim identical(@ends, old @ends) and identical(@lineup.gone, old @lineup.gone)
  claim @clock == max(old @clock, now) and @has_same_tries(old self)
  claim if result is some(run) { @ends.get(run) is some(end) and @is_free(end, stem) }
  claim every _, other in @ends {
    if @is_free(other, stem) {
      result is some(run) and is_ahead(@lineup.gone, @ends[run].place, other.place)
    }
  }

  @clock = max(@clock, now)
  loop {
    place = try @lineup.take_first(stem)
    end = @ends.get(place.run) else continue
    if end.place != place or @clock - end.at > patience_minutes * 60_000 { continue }
    if @lookout.is_clear(place.run, @lineup.gone) {
      @lineup.add(place)
      return place.run
    }
  }
}

// Whether a creation could continue the run: it's recent and of the same family, and has no try of
// another name standing.
pub spec fn OpenRuns.fits(self, end: End, creation: Row) -> Bool {
  max(@clock, creation.at) - end.at <= 1_800_000
    and family(end.place.name) == family(creation.object)
    and every name: Text {
      name == creation.object or @lineup.gone.has(name) or not @lookout.has_try(end.place.run, name)
    }
}

// When an object went, as a creation at this moment sees it.
pub spec fn OpenRuns.went(self, name: Text, creation: Row, moment: Int) -> Int {
  if name == creation.object { moment } else { @lineup.gone.get(name) else 0 }
}

// Whether `found` is the best of the runs that fit, or is none because none does.
pub spec fn OpenRuns.is_best(self, found: Size?, creation: Row, moment: Int) -> Bool {
  run = found else return every _, other in @ends { not @fits(other, creation) }
  @ends.get(run) is some(end) and @fits(end, creation) and every _, other in @ends {
    if @fits(other, creation) {
      @went(other.place.name, creation, moment) <= @went(end.place.name, creation, moment)
        and (other.place.name != end.place.name or other.place.attempt <= end.place.attempt)
    }
  }
}

// Whether `after` is `before` with the creation as the latest attempt of `run`.
pub spec fn is_added(
  before: OpenRuns,
  run: Size,
  creation: Row,
  position: Size,
  after: OpenRuns,
) -> Bool {
  end = End { place: Place { run, attempt: position, name: creation.object }, at: creation.at }
  after.clock == max(before.clock, creation.at)
    and (every other: Size {
      after.ends.get(other) == if other == run { some(end) } else { before.ends.get(other) }
    })
    and (every name: Text {
      after.lineup.gone.get(name)
        == if name == creation.object { none } else { before.lineup.gone.get(name) }
    })
    and every other: Size {
      every name: Text {
        after.lookout.has_try(other, name)
          == (before.lookout.has_try(other, name) or (other == run and name == creation.object))
      }
    }
}

// Adds a creation to the run that it continues, and returns that. If there's none, it starts a run
// with the number `unused`.
pub fn OpenRuns.add(edit self, creation: Row, position: Size, moment: Size, unused: Size) -> Size? {
  claim (old self).is_best(result, creation, moment)
  claim is_added(old self, result else unused, creation, position, self)

  // A creation replaces any object of its own name. So that name bars no run, and as the one that
  // went most recently, it comes first.
  @record(creation.object, moment)
  found = @first_free(family(creation.object), creation.at)
  @record(creation.object, none)

  place = Place { run: found else unused, attempt: position, name: creation.object }
  @lookout.add_try(place.run, place.name)
  @lineup.add(place)
  @ends[place.run] = End { place, at: creation.at }
  found
}
