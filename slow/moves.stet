// Fills 1 GB with dense runs, and then scatters their objects. Run it as slow/quotas.stet says.
import /test/client { exchange, expect_report }
import /test/loads

const objects = 500_000

fn main() {
  client.with_server([client.memory_limit("1G")], port => {
    (leak, moves) = (loads.dense_leak(objects), loads.scattering(objects))
    whole = loads.count_accepted(k => loads.worker(port, k).offer(leak))
    Log.line("{whole} runs are whole")
    if whole < 36 { panic("objects were refused too soon") }
    loads.use_up(whole, k => loads.worker(port, k).offer(moves))

    expect_report(port, "SUSPECTS s", 1, "verdict=leak ")
    client.expect_start(exchange(port, "EVIDENCE s x", 2)[1], "instance=w0 verdict=leak ")
    loads.worker(port, 0).restart()
    kept = "instance=w0 verdict=leak growth_per_day=76800076800 samples=500000 "
    expect_report(port, "POSTMORTEM s", 1, kept)
  })
}
