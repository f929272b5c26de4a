// Keeps runs in the order that a creation prefers them: by when the object of their latest attempt
// went, and then by when that attempt was made.
import ./names { family }

// A run, with the position of an attempt and the name of what that created.
pub data Place { run: Size, attempt: Size, name: Text }

// Gives up its items latest first, by a position or a moment that each is added with.
type Queue<T: Equal + Copy> { heap: Heap<(Size, T)> = Heap() }
  claim is_heap(@heap.items(), (a, b) => a.0 > b.0)

spec fn Queue.has<T: Equal + Copy>(self, entry: (Size, T)) -> Bool { @heap.items().has(entry) }

fn Queue.push<T: Equal + Copy>(edit self, take entry: (Size, T)) {
  claim every other: (Size, T) { @has(other) == ((old self).has(other) or other == old entry) }

  @heap.push(entry, (a, b) => a.0 > b.0)
}

fn Queue.pop<T: Equal + Copy>(edit self) -> (Size, T)? {
  claim if result is some(entry) { (old self).has(entry) }
  claim every other: (Size, T) {
    if (old self).has(other) {
      result is some(entry) and other.0 <= entry.0 and (@has(other) or other == entry)
    } else {
      not @has(other)
    }
  }

  @heap.pop((a, b) => a.0 > b.0)
}

pub type Lineup {
  // Each object that's gone has the moment that it went.
  pub readonly gone: Map<Text, Size> = Map(),
  // Each name has its attempts, with their runs.
  by_name: Map<Text, Queue<Size>> = Map(),
  // Each family has the times that its objects went, though some may be back since.
  by_family: Map<Text, Queue<Text>> = Map(),
}
  claim every place: Place {
    if @has(place) and @gone.get(place.name) is some(went) {
      @by_family.get(family(place.name)) is some(names) and names.has((went, place.name))
    }
  }
  claim every stem, names in @by_family {
    every entry: (Size, Text) { family(entry.1) == stem or not names.has(entry) }
  }

pub spec fn Lineup.has(self, place: Place) -> Bool {
  @by_name.get(place.name) is some(runs) and runs.has((place.attempt, place.run))
}

// Whether a creation would take `a` at least as soon as `b`.
pub spec fn is_ahead(gone: Map<Text, Size>, a: Place, b: Place) -> Bool {
  gone.get(a.name) is some(went)
    and (gone.get(b.name) else 0) <= went
    and (a.name != b.name or b.attempt <= a.attempt)
}

pub fn Lineup.new() -> Lineup { Lineup {} }

pub fn Lineup.add(edit self, place: Place) {
  claim identical(@gone, old @gone)
  claim every other: Place { @has(other) == ((old self).has(other) or other == place) }

  @by_name.get_or_insert(place.name, Queue {}).push((place.attempt, place.run))
  if @gone.get(place.name) is some(went) {
    @by_family.get_or_insert(family(place.name), Queue {}).push((went, place.name))
  }
}

// Notes the moment that an object went or, with none, that it came.
pub fn Lineup.record(edit self, name: Text, went: Size?) {
  claim identical(@by_name, old @by_name)
  claim every other: Text {
    @gone.get(other) == if other == name { went } else { (old @gone).get(other) }
  }

  if went is some(moment) {
    @gone[name] = moment
    @by_family.get_or_insert(family(name), Queue {}).push((moment, name))
  } else {
    _ = @gone.swap_remove(name)
  }
}

// Takes out the first of a family's places whose object is gone.
pub fn Lineup.take_first(edit self, stem: Text) -> Place? {
  claim identical(@gone, old @gone)
  claim if result is some(place) { @gone.has(place.name) and family(place.name) == stem }
  claim every other: Place {
    if (old self).has(other) and @gone.has(other.name) and family(other.name) == stem {
      result is some(place) and is_ahead(@gone, place, other)
    }
  }

  claim every other: Place { @has(other) or result == other or not (old self).has(other) }

  // A name's entry is dropped if it has come back since, or has no places left.
  edit names = try @by_family.get(stem)
  loop {
    (went, name) = try names.pop()
    if @gone.get(name) != went { continue }
    edit runs = @by_name.get(name) else continue
    (attempt, run) = runs.pop() else continue
    names.push((went, name))
    return Place { run, attempt, name }
  }
}
