// Says whether a run has a try standing, without looking at all its tries each time. A run is known
// by its number.

// A run's suspects are the names of those of its tries that may be standing. Once it has looked at
// a name it watches that, and doesn't look again until it's alerted.
pub type Lookout {
  suspects: Map<Size, Deque<Text>> = Map(),
  watchers: Map<Text, Set<Size>> = Map(),
}

pub spec fn Lookout.is_suspect(self, run: Size, name: Text) -> Bool {
  @suspects.get(run) is some(names) and names.items().has(name)
}

pub spec fn Lookout.watches(self, run: Size, name: Text) -> Bool {
  @watchers.get(name) is some(runs) and runs.has(run)
}

pub spec fn Lookout.has_try(self, run: Size, name: Text) -> Bool {
  @is_suspect(run, name) or @watches(run, name)
}

// Whether every try that's standing is a suspect.
pub spec fn Lookout.misses_none(self, gone: Map<Text, Size>) -> Bool {
  every run: Size {
    every name: Text {
      @is_suspect(run, name) or gone.has(name) or not @watches(run, name)
    }
  }
}

// Whether the run is waiting for a try that's standing to go.
pub spec fn Lookout.is_waiting(self, run: Size, gone: Map<Text, Size>) -> Bool {
  any name: Text { @watches(run, name) and not gone.has(name) }
}

pub fn Lookout.new() -> Lookout { Lookout {} }

pub fn Lookout.add_try(edit self, run: Size, name: Text) {
  claim identical(@watchers, old @watchers)
  claim every other: Size {
    every tried: Text {
      @is_suspect(other, tried)
        == ((old self).is_suspect(other, tried) or (other == run and tried == name))
    }
  }

  @suspects.get_or_insert(run, Deque()).push_back(name)
}

// Call this when an object comes or goes. It returns the runs that were watching it.
pub fn Lookout.alert(edit self, name: Text) -> Set<Size> {
  claim every run: Size { result.has(run) == (old self).watches(run, name) }
  claim every run: Size {
    every tried: Text {
      @watches(run, tried) == ((old self).watches(run, tried) and tried != name)
        and @is_suspect(run, tried)
          == ((old self).is_suspect(run, tried) or (tried == name and result.has(run)))
    }
  }

  runs = @watchers.swap_remove(name) else return Set()
  for run in runs {
    invariant every other: Size {
      every tried: Text {
        @is_suspect(other, tried)
          == ((old self).is_suspect(other, tried)
            or (tried == name and runs.has(other) and not _rest.has(other)))
      }
    }

    @add_try(run, name)
  }

  runs
}

// Whether all of the run's tries are gone. One that's standing stays at the front of its suspects,
// so that the run watches no more of them until that one has gone.
pub fn Lookout.is_clear(edit self, run: Size, gone: Map<Text, Size>) -> Bool {
  proved require @misses_none(gone)
  claim @misses_none(gone)
  claim if result {
    every name: Text { gone.has(name) or not @has_try(run, name) }
  } else {
    @is_waiting(run, gone)
  }

  claim every other: Size {
    every name: Text {
      @has_try(other, name) == (old self).has_try(other, name)
        and (@watches(other, name) or not (old self).watches(other, name))
    }
  }

  edit names = @suspects.get(run) else return true
  while names.first() is some(name) {
    @watchers.get_or_insert(name, Set()).add(run)
    if not gone.has(name) { return false }
    names.pop_front()
  }

  true
}
