import system { FakeDisk }
import server/rules
import server/saved_state
import server/store
import ./archives { PostmortemKey }
import ./findings { Finding, History }
import ./hellos { Hello }
import ./helpers { ask, hour, hourly_leaks, send, web_1, web_2 }

with Fs, Disk, FileInfo, FileControl = FakeDisk.new()

// No report shows these rows, so this looks in the store itself.
test "a replaced run's objects are gone after the next sweep, and its successor's aren't" {
  with saved_state.Store = database.open_in("data") {
    database.change(rules.no_caller(), (state, _) => {
      send(edit state, web_1, hourly_leaks([("cart", 5)]))
      send(edit state, Hello { ..web_1, run: "second" }, ["ALLOC 1 5 a 16 1 cart"])
    })

    tasks.limit_waits(90s, () => sweep_until_canceled(24h, hour))
    expect database.state().heaps.objects.all().values().map(object => object.bytes) == [16]
  }
}

test "the rows of unlisted objects are gone after the next sweep, and no others" {
  with saved_state.Store = database.open_in("data") {
    database.change(rules.no_caller(), (state, _) => {
      send(edit state, web_2, ["ALLOC 1 5 a 32 1 cart"])
      send(edit state, web_1, List.filled_by(12_000, i => "ALLOC {i + 1} 5 {i} 8 1 cart"))
      send(edit state, web_1, [
        "RECOUNT 12001 5",
        "ALIVE 12002 5 7 5 16 1 cart",
        "RECOUNTED 12003 5",
      ])
      send(edit state, web_1, ["RECOUNT 12004 5"])
    })

    tasks.limit_waits(90s, () => sweep_until_canceled(24h, hour))
    expect database.state().heaps.objects.all().values().map(object => object.bytes) == [32, 16]
    expect database.state().runs.get(web_1.key())?.unlisted_before == 0
  }
}

// ## Data from before the quota of postmortems

data OldRun { id: RunId, name: Name, startup: Int, heard_at: Moment }
data OldSuspect { site: Text, finding: Finding }
data OldPostmortem { instance: Name, run: OldRun, suspects: List<OldSuspect> }
type OldState { postmortems: store.Table<PostmortemKey, OldPostmortem> = store.Table() }

OldState is store.Tables

OldState is saved_state.Stored {
  fn rules(_before: OldState, _after: OldState, edit _tx: saved_state.Tx) {}
}

// Saves a postmortem with each number of lines, oldest first.
fn save_old_postmortems(service: Name, sizes: [Size]) {
  old_database = saved_state.Database<OldState>.new()
  suspect = OldSuspect {
    site: "x",
    finding: findings.examine(History { startup: 0, uptime: 0 }, hour),
  }

  with saved_state.Store = old_database.open_in("data") {
    old_database.change(rules.no_caller(), (state, tx) => {
      for id, size in sizes {
        run = OldRun { id, name: "r{id}", startup: 0, heard_at: tx.now }
        saved = OldPostmortem { instance: "web-1", run, suspects: List.filled(size, suspect) }
        state.postmortems.insert((service, tx.now, id), saved)
      }
    })
  }
}

test "old data is cut down to the quota by the first sweep, and what stays is unchanged" {
  save_old_postmortems("mail", [10_000, 10_000])
  save_old_postmortems("shop", List.filled(10_001, 1) + [2, 9_999, 10_000])
  save_old_postmortems("wiki", [1, 10_000, 10_000])
  with saved_state.Store = database.open_in("data") {
    expected = [("mail", 20_000), ("shop", 19_999), ("wiki", 20_000)].map(((service, lines)) => {
      (service, copy ask(database.state(), "POSTMORTEM {service}")[..lines])
    })

    tasks.limit_waits(90s, () => sweep_until_canceled(24h, hour))
    for (service, lines) in expected {
      expect ask(database.state(), "POSTMORTEM {service}") == lines
    }
  }
}
