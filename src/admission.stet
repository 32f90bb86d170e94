// Decides whether there's room for more data, so that it never takes that of reports and restarts.
import serving
import server/config
import ./events { Action }
import ./removals
import ./room { Reserve, spare_bytes }
import ./state { database }

// New objects are refused this far short of the server library's bound on data, which is 70% of the
// limit. In a large collector, that much can be on its way at once.
const bytes_in_hand = 128 << 20

// That would leave a small collector nothing, so it only applies past this much of the limit.
const min_percent_for_data = 50

// What a line adds to the data. New objects are refused first, and the rest as a last resort.
pub type Addition = new_object | other

// A move can scatter the table of objects, and a release can add a row to that of releases.
pub fn addition_by(action: Action) -> Addition? {
  match action {
    :allocate(_, _, _) | :alive(_, _, _, _) => :new_object
    :release(_) | :move(_, _) => :other
    :tick | :begin_recount | :end_recount => none
  }
}

// Returns whether there's room, once that of the runs that have ended has been taken back.
pub fn make_room_for(addition: Addition) -> Bool {
  if has_room_for(addition) { return true }
  removals.remove_ended_runs()
  has_room_for(addition)
}

fn has_room_for(addition: Addition) -> Bool {
  spare = spare_bytes(:memory_long_lived) - Reserve.ending.bytes() - database.state().owed_bytes()
  match addition {
    :other => spare >= 0
    :new_object => spare >= Reserve.following.bytes() and not is_nearly_full()
  }
}

fn is_nearly_full() -> Bool {
  serving.lasts_past(min_percent_for_data, 0) and not config.has_memory_for_growth(bytes_in_hand)
}
