// The real pup, which is saved in the browser. Only what the person does is ever saved, and never
// the passing of time.
import json { Json }
import storage
import ./journal { Care, Journal, Visit }
import ./pup { Pup }
import ./wall_clock

data Saved { name: Text = "Juniper", journal: Journal = Journal() }
Saved is Json

live saved = storage.slot("dinnertime-wolf", Saved {}, on.outside_change: wall_clock.refresh())

pub live name = @saved.value.name
pub live current = Pup.at(@saved.value.journal, wall_clock.now)

pub fn give(care: Care) {
  wall_clock.refresh()
  visit = Visit { care, at: wall_clock.now }
  _ = @saved.change(it => it.journal.log(visit))
}
