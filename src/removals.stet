// Changes that give memory back. The sweeper makes them, and so does whoever is short of room.
import server/rules
import ./state { database, State }

// Makes a change that has to get through even when the store is full.
pub fn free_space<T: Plain>(make_edit: pure fn(edit State, Moment) -> T) -> T {
  database.change(rules.no_caller(), (state, tx) => {
    tx.allow_when_full()
    make_edit(edit state, tx.now)
  })
}

// Removes all the rows that ended runs have left.
pub fn remove_ended_runs() {
  while database.state().has_ended_runs() {
    free_space((state, _) => state.remove_some_of_ended_runs())
  }
}
