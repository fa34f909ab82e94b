// The refusals that editing an official value and editing an installation share.
import calls
import time { Date }
import ./history { Entry, History, Revision }
import ./state { Note }

// The entry that someone wants to correct or withdraw.
pub fn entry_to_revise(history: History, from: Date) -> Entry {
  history.entry_from(from)
    else fail calls.invalid("Someone has just moved or withdrawn that entry.")
}

// One that changes nothing is refused, so that its author doesn't take it for saved.
pub fn correction(was: Entry, now: Entry) -> Revision {
  if now == was {
    fail calls.invalid("This is the same as what's saved. Change it, or cancel.")
  }

  :correct(was, now)
}

// An edit may only hold days if it says why.
pub fn require_reason_to_hold(reason: Note?) {
  if reason is none {
    fail calls.invalid("This holds wrong days for review, so it needs a reason.", field: "reason")
  }
}
