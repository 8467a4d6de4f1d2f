// Keeps the painting in hand in the browser's storage, which it shares with other tabs.
import json
import storage
import ./earlier
import ./history
import ./notices
import ./painting { Painting }
import ./samples { Sample }
import ./saved { SavedPainting }

const painting_key = "painting"

live kept = storage.slot(
  painting_key,
  saved.pack(Sample.sunrise.paint()),
  on.outside_change: follow_other_tab(),
)

// The painting in hand, if it isn't stored. Either the browser refused it, or storing it would have
// wiped out another tab's. Until it's saved, this tab doesn't follow the others.
var unsaved: SavedPainting? = none

// The stored painting that this tab's latest changes began from. Any other is another tab's work.
var last_known: SavedPainting? = none

pub live in_hand = @unsaved else @kept.value
pub live canvas = @in_hand.unpack() else Sample.sunrise.paint()

// Every change is stored here.
pub fn save(version: SavedPainting) {
  // A tab with nothing unsaved has the stored painting in hand, and this change begins from that.
  // Otherwise the slot may hold a painting that was refused, or another tab's that was never shown.
  if @unsaved is none { @last_known = @kept.value }

  @unsaved = if try_to_store(version) { none } else { version }
}

// Returns whether it was stored. If the browser refuses it, the slot tells the painter so.
fn try_to_store(version: SavedPainting) -> Bool {
  if not set_aside_unseen(version) {
    notices.no_room_for_other_tab()
    return false
  }

  @kept.set(version)
  not @kept.has_failed
}

// What's stored may be work that this tab has never seen. Returns whether `version` can now be
// stored without losing that.
fn set_aside_unseen(version: SavedPainting) -> Bool {
  text = Storage.get(:local, painting_key) else return true
  stored = json.try_decode<SavedPainting>(text) else return true
  if stored == @last_known or stored == version { return true }

  theirs = stored.unpack() else return true
  earlier.set_aside(theirs, version.unpack() else Painting {})
}

// Takes up any change from another tab that this one hasn't yet heard of.
pub fn catch_up() { @kept.read_again() }

// Once another tab has changed the painting, an Undo here would wipe out its work. An unsaved
// painting hasn't changed.
fn follow_other_tab() {
  if @unsaved is none { history.forget() }
}
