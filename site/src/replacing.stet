// Replaces the whole painting, as Clear and the Examples menu do, and asks first if it would be
// lost.
import widgets/dialog
import ./earlier
import ./history
import ./keeping
import ./painting { Painting }
import ./studio

// Every way of starting over comes through here, so that the painting in hand isn't lost.
pub action start_from(fresh: Painting) {
  skip if running

  // The painting may change while the question is open, as from another tab, and then the answer
  // isn't about the new one.
  var given_up: Painting? = none
  loop {
    keeping.catch_up()
    replaced = copy keeping.canvas
    if replaced == fresh or earlier.set_aside(replaced, fresh) or given_up == replaced { break }
    if not await may_lose() { return }
    given_up = replaced
  }

  studio.cancel()
  studio.dry()
  if fresh != keeping.canvas { history.change_to(fresh) }
}

fn may_lose() -> Bool {
  await dialog.confirm(
    "Your browser won't keep this painting",
    detail: "Its storage is full or turned off. If you replace the painting, only Undo can bring it back, and not after a reload.",
    accept: "Replace it",
    is_destructive: true,
  )
}
