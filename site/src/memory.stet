// Keeps her routine and the props in the browser, from one visit to the next.
import storage
import ./rules/props { Props }
import ./rules/routine { Routine, read_routine }

const storage_key = "routine"

live kept = storage.slot(storage_key, Routine(), from_text: read_routine, shows_notice: false)

pub fn recall() -> Routine { @kept.value }

pub fn keep(routine: Routine) {
  has_forgotten = routine.lessons.size < @kept.value.lessons.size
  @kept.set(routine)

  // A browser that refuses still has an older routine, which would bring that lesson back.
  if @kept.has_failed and has_forgotten { _ = Storage.set(:local, storage_key, none) }
}

// The props have a slot of their own, so that damage to either spares the other.
live kept_props = storage.slot("props", Props(), shows_notice: false)

pub fn recall_props() -> Props { @kept_props.value }

pub fn keep_props(props: Props) { @kept_props.set(props) }
