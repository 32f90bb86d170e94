// An instance that the store turns away isn't silent, though its `heard_at` can't be saved. So this
// passes the word from its connection to the sweeper, in memory.
import ./runs { RunId }

pub shared port Attempts = Unsaved { note, collect }

default Attempts = Unsaved {}

pub type Unsaved { runs: Set<RunId> = Set() }

fn Unsaved.note(edit self, run: RunId) { @runs.add(run) }

// Returns the runs that have been noted since the last call.
fn Unsaved.collect(edit self) -> Set<RunId> { replace(edit @runs, Set()) }
