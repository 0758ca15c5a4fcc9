// Keeps her routine and the props in the browser, from one visit to the next. Every page shares the
// one routine.
import storage
import ./rules/props { Props }
import ./rules/routine { Routine, read_routine }

pub const storage_key = "routine"

live kept = storage.slot(storage_key, Routine(), from_text: read_routine, shows_notice: false)

// What the browser had when this page last looked. The slot can't say, since it stops following
// other pages once a save has failed.
var last_seen = Storage.get(:local, storage_key)

pub fn recall() -> Routine { @kept.value }

// Her routine, if another page has kept one since this page last looked. One that has been erased
// or damaged is no news, so it costs an open page nothing.
pub fn news() -> Routine? {
  text = Storage.get(:local, storage_key)
  if text == @last_seen { return none }
  @last_seen = text
  read_routine(try text)
}

pub fn keep(routine: Routine, before: Routine) {
  has_forgotten = routine.lessons.size < before.lessons.size
  @kept.set(routine)

  // A browser that refuses still has an older routine, which would bring that lesson back.
  if @kept.has_failed and has_forgotten { _ = Storage.set(:local, storage_key, none) }
  @last_seen = Storage.get(:local, storage_key)
}

// The props have a slot of their own, so that damage to either spares the other.
live kept_props = storage.slot("props", Props(), shows_notice: false)

pub fn recall_props() -> Props { @kept_props.value }

pub fn keep_props(props: Props) { @kept_props.set(props) }
