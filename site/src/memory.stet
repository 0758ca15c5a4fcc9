// Keeps her routine and the props in the browser, from one visit to the next.
//
// Every page shares the one routine, so the browser's copy is the one to trust. A page takes up any
// `news` before it changes the show's routine, and calls `keep` straight afterward.
import storage
import ./rules/props { Props }
import ./rules/routine { Routine, read_routine }

const storage_key = "routine"

// These two are as of this page's last read or save. Once it has opened, they're only for noticing
// changes: the text shows another page's, and the routine this page's own. Neither can stand in for
// the other, since the text may be damaged, or a save refused.
var last_text = stored_text()
var last_routine = routine_in(@last_text) else Routine()

// Saves go through a slot, so that Stet checks any change to their form. It's never read, since it
// stops following other pages once a save has failed.
live slot = storage.slot(storage_key, Routine(), from_text: read_routine, shows_notice: false)

fn stored_text() -> Text? { Storage.get(:local, storage_key) }

fn routine_in(text: Text?) -> Routine? { read_routine(try text) }

// The routine for a page to open with.
pub fn recall() -> Routine { @last_routine }

// Her routine, if another page has kept one since this page last looked. One that has been erased
// or damaged is no news, so it costs an open page nothing.
pub fn news() -> Routine? {
  text = stored_text()
  if text == @last_text { return none }
  @last_text = text
  @last_routine = try routine_in(text)
  @last_routine
}

// Calls `on.news` when there may be some.
pub helper watch(on.news) {
  live _watch = storage.watch(storage_key, on.outside_change: on.news())
}

// Only a change is saved, so a page that just dances can't undo what another is keeping.
pub fn keep(routine: Routine) {
  if routine == @last_routine { return }
  @slot.set(routine)

  // A browser that refuses still has an older routine, which would bring a forgotten lesson back.
  has_forgotten = routine.lessons.size < @last_routine.lessons.size
  if @slot.has_failed and has_forgotten { _ = Storage.set(:local, storage_key, none) }
  @last_text = stored_text()
  @last_routine = routine
}

// The props have a slot of their own, so that damage to either spares the other.
live kept_props = storage.slot("props", Props(), shows_notice: false)

pub fn recall_props() -> Props { @kept_props.value }

pub fn keep_props(props: Props) { @kept_props.set(props) }
