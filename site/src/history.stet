// Changes to the painting in hand, which Undo can take back.
import extra/undo
import ./keeping
import ./painting { Painting }
import ./saved { SavedPainting }

var versions = undo.History<SavedPainting>.new(max_steps: 200)
pub live can_undo = @versions.can_undo()
pub live can_redo = @versions.can_redo()

pub fn change_to(changed: Painting) {
  @versions.record(keeping.in_hand)
  keeping.save(saved.pack(changed))
}

pub fn step_back() {
  var version = copy keeping.in_hand
  if @versions.undo(edit version) { keeping.save(version) }
}

pub fn step_forward() {
  var version = copy keeping.in_hand
  if @versions.redo(edit version) { keeping.save(version) }
}

pub fn forget() { @versions.clear() }
