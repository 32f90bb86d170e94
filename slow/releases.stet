// Fills 1 GB with objects of many sites and ages, and then releases them. Run it as
// slow/quotas.stet says.
import exec
import /test/client { expect_report }
import /test/loads

const objects = 500_000

fn main() {
  client.with_server([exec.EnvVar { name: "STET_MEMORY", value: "1G" }], port => {
    if not loads.dense_run(port, "big w", objects) { panic("the first run was refused") }
    whole = loads.fill(k => loads.aged_run(port, "s w{k}", objects))
    Log.line("{whole} runs are whole")
    if whole < 32 { panic("objects were refused too soon") }
    loads.use_up(whole, k => loads.release_all(port, "s w{k}", objects))

    leak =
      "verdict=leak growth_per_day=76800076800 instances=1/1 live=32000000000 uncertain=0 site=x"
    expect_report(port, "SUSPECTS big", 1, leak)
    for run in ["big w", "s w0"] { loads.expect_restart(port, run) }
  })
}
