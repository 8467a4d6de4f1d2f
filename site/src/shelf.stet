// The paintings that have been set aside. Each has a place of its own, so setting one aside is a
// single write, and damage to one place can't spread to the others.
import ./painting { Painting }
import ./samples { Sample }

pub const capacity = 5

pub type Place = Int where 0 <= it < capacity

// Counts up as paintings are set aside. No one could get near the limit, so a number past it is
// damage.
pub type Turn = Int where 0 <= it <= 1 << 48

pub data Entry { turn: Turn, canvas: Painting }

pub type Shelf { pub readonly places: [Entry?; capacity] }
  // No painting is listed twice.
  claim every later in 0..capacity {
    every earlier in 0..later {
      if @places[later] is some(entry) { not holds(@places[earlier], entry.canvas) }
    }
  }

fn holds(place: Entry?, canvas: Painting) -> Bool {
  place is some(entry) and entry.canvas == canvas
}

// Bare desert and the examples can be had again at any time.
pub fn is_worth_keeping(canvas: Painting) -> Bool {
  not canvas.is_blank() and Sample.all.all(sample => sample.paint() != canvas)
}

// A place that repeats an earlier one counts as empty.
pub fn Shelf.new(found: [Entry?; capacity]) -> Shelf {
  claim every place in 0..capacity {
    if found[place] is some(entry) { result.has(entry.canvas) }
  }

  var places: [Entry?; capacity] = [none; capacity]
  for place in 0..capacity {
    entry = found[place] else continue
    if not places.any(other => holds(other, entry.canvas)) { places[place] = entry }
  }

  Shelf { places }
}

pub fn Shelf.has(self, canvas: Painting) -> Bool { @places.any(place => holds(place, canvas)) }

pub fn Shelf.newest_first(self) -> List<Entry> {
  claim is_permutation(result, @places.filter_map(place => place))
  claim every i in 1..result.size { result[i - 1].turn >= result[i].turn }

  @places.filter_map(place => place).sorted_by(entry => -entry.turn)
}

pub fn Shelf.next_turn(self) -> Turn? {
  claim if result is some(turn) {
    every place in @places {
      if place is some(entry) { entry.turn < turn }
    }
  }

  var next = 0
  for place in @places {
    if place is some(entry) { next = max(next, entry.turn + 1) }
  }

  Turn.of(next)
}

// Where to put `canvas`, as it's replaced by `brought_back`.
pub fn Shelf.place_for(self, canvas: Painting, brought_back: Painting) -> Place {
  claim if @has(canvas) { holds(@places[result], canvas) }

  // Another painting is lost only from a full shelf. It's the oldest that isn't being brought back.
  claim if @places[result] is some(lost) and lost.canvas != canvas {
    lost.canvas != brought_back and every place in @places {
      place is some(other) and (other.turn >= lost.turn or other.canvas == brought_back)
    }
  }

  if @places.find_where(place => holds(place, canvas)) is some(same) { return same }

  var oldest: (Place, Turn)? = none
  for place in 0..capacity {
    entry = @places[place] else return place
    if entry.canvas == brought_back { continue }
    if oldest is not some((_, turn)) or entry.turn < turn { oldest = (place, entry.turn) }
  }

  (oldest else panic("only one place can hold the painting that's brought back")).0
}
