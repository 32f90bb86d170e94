// Fills 512 MB with runs that have 2,000 suspects each, and then restarts them all, with no pause.
// Run it as slow/quotas.stet says.
import exec
import /test/client { expect_report }
import /test/loads

const sites = 2_000

fn main() {
  client.with_server([exec.EnvVar { name: "STET_MEMORY", value: "512M" }], port => {
    whole = loads.fill(k => {
      loads.leaky_run(port, "s{k} w", sites, 10, number => "{number}".pad_end(1_000, 'x'))
    })

    Log.line("{whole} runs are whole")
    if whole < 66 { panic("objects were refused too soon") }
    for k in 0..whole { loads.expect_restart(port, "s{k} w") }
    for k in 0..whole {
      expect_report(port, "POSTMORTEM s{k}", sites, "instance=w verdict=leak ")
    }
  })
}
