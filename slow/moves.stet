// Fills 1 GB with dense runs, and then scatters their objects. Run it as slow/quotas.stet says.
import exec
import /test/client { exchange, expect_report }
import /test/loads

const objects = 500_000

fn main() {
  client.with_server([exec.EnvVar { name: "STET_MEMORY", value: "1G" }], port => {
    whole = loads.fill(k => loads.dense_run(port, "s w{k}", objects))
    Log.line("{whole} runs are whole")
    if whole < 36 { panic("objects were refused too soon") }
    loads.use_up(whole, k => loads.scatter(port, "s w{k}", objects))

    expect_report(port, "SUSPECTS s", 1, "verdict=leak ")
    client.expect_start(exchange(port, "EVIDENCE s x", 2)[1], "instance=w0 verdict=leak ")
    loads.expect_restart(port, "s w0")
    leak = "instance=w0 verdict=leak growth_per_day=76800076800 samples=500000 "
    expect_report(port, "POSTMORTEM s", 1, leak)
  })
}
