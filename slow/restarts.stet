// Fills 512 MB with runs that have 2,000 suspects each, and then restarts them all, with no pause.
// Run it as slow/quotas.stet says.
import /test/client { expect_report, hour }
import /test/loads
import /test/runs { Run }

const sites = 2_000

fn main() {
  client.with_server([client.memory_limit("512M")], port => {
    events = loads.leaks(sites, hours: 10, number => "{number}".pad_end(1_000, 'x'))
    whole = loads.count_accepted(k => Run { port, service: "s{k}" }.offer(events, until: 10 * hour))
    Log.line("{whole} runs are whole")
    if whole < 66 { panic("objects were refused too soon") }
    for k in 0..whole { Run { port, service: "s{k}" }.restart() }
    for k in 0..whole {
      expect_report(port, "POSTMORTEM s{k}", sites, "instance=w verdict=leak ")
    }
  })
}
