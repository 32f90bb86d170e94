// Lets a proof show that a loop over a table visits a list of its rows, each once and in order.
import server/store { SavedKey }

pub spec fn is_in_order<K: SavedKey, V: Copy + Owned>(rows: [(K, V)]) -> Bool {
  every later in 0..rows.size {
    every at in 0..later { rows[at].0 < rows[later].0 }
  }
}

// Whether a walk through `rows` has visited `seen`, and will find all the others in `left`.
pub spec fn is_partway<K: SavedKey, V: Copy + Owned>(
  rows: [(K, V)],
  seen: [(K, V)],
  left: SpecMap<K, V>,
) -> Bool {
  is_in_order(seen)
    and (every row in seen {
      any other in rows { identical(row, other) }
    })
    and (every row in rows {
      left.get(row.0) is not none or any other in seen { identical(row, other) }
    })
    and (every key: K {
      left.get(key) is none or every row in seen { row.0 < key }
    })
}
