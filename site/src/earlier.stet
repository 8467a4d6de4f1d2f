// The paintings that Clear and the Examples menu have replaced, which the browser keeps.
import json { Json }
import storage
import ./painting { Painting }
import ./saved { SavedPainting }
import ./shelf { Entry, Place, Shelf, Turn }

const key_prefix = "earlier/"

pub data SavedEntry { turn: Turn, painting: SavedPainting }
pub SavedEntry is Json { is_saved = true }

// This isn't a slot, since one would go on showing a value that the browser had refused.
var stored = read_shelf()
live other_tabs = storage.watch(key_prefix, on.outside_change: @stored = read_shelf())

pub live entries = @stored.newest_first()

// Returns whether the painting can now be replaced without losing it. That goes by reading the list
// back, since a painting that's already there is safe even if it couldn't be moved to the top.
pub fn set_aside(canvas: Painting, brought_back: Painting) -> Bool {
  if not shelf.is_worth_keeping(canvas) { return true }

  // This tab may not yet have heard what another has set aside.
  latest = read_shelf()
  if latest.next_turn() is some(turn) {
    text = json.encode(SavedEntry { turn, painting: saved.pack(canvas) })
    _ = Storage.set(:local, key_of(latest.place_for(canvas, brought_back)), text)
  }

  @stored = read_shelf()
  @stored.has(canvas)
}

fn read_shelf() -> Shelf {
  var found: [Entry?; shelf.capacity] = [none; shelf.capacity]
  for place in 0..shelf.capacity { found[place] = read_entry(place) }

  Shelf(found)
}

// A damaged entry gives none, as an empty place does.
fn read_entry(place: Place) -> Entry? {
  entry = try json.try_decode<SavedEntry>(try Storage.get(:local, key_of(place)))
  Entry { turn: entry.turn, canvas: try entry.painting.unpack() }
}

pub fn key_of(place: Place) -> Text { "{key_prefix}{place}" }
