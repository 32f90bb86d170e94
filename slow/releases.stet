// Fills 1 GB with objects of many sites and ages, and then releases them. Run it as
// slow/quotas.stet says.
import /test/client { expect_report }
import /test/loads
import /test/runs { Run }

const objects = 500_000

fn main() {
  client.with_server([client.memory_limit("1G")], port => {
    big = Run { port, service: "big" }
    big.send(loads.dense_leak(objects))
    (aged, releases) = (loads.aged_objects(objects), loads.releases(objects))
    whole = loads.count_accepted(k => loads.worker(port, k).offer(aged))
    Log.line("{whole} runs are whole")
    if whole < 32 { panic("objects were refused too soon") }
    loads.use_up(whole, k => loads.worker(port, k).offer(releases))

    leak =
      "verdict=leak growth_per_day=76800076800 instances=1/1 live=32000000000 uncertain=0 site=x"
    expect_report(port, "SUSPECTS big", 1, leak)
    for run in [big, loads.worker(port, 0)] { run.restart() }
  })
}
