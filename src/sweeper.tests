import system { FakeDisk }
import server/saved_state
import ./helpers { hour, hourly_leaks, send, web_1 }
import ./runs { Hello }

with Fs, Disk, FileInfo, FileControl = FakeDisk.new()

// No report shows these rows, so this looks in the store itself.
test "a replaced run's objects are gone after the next sweep, and its successor's aren't" {
  with saved_state.Store = database.open_in("data") {
    database.change(rules.no_caller(), (state, _) => {
      send(edit state, web_1, hourly_leaks([("cart", 5)]))
      send(edit state, Hello { ..web_1, run: "second" }, ["ALLOC 1 5 a 16 1 cart"])
    })

    tasks.limit_waits(90s, () => sweep_until_canceled(24h, hour))
    expect database.state().heaps.objects.all().values().map(object => object.bytes) == [16]
  }
}
