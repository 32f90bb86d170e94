// As test/room.stet, but at 512 MB, and with the run that's the costliest to judge: it's at both
// quotas, and each site has released at every age. Run it as slow/quotas.stet says.
import exec
import net
import /test/client { expect_report, long_site }
import /test/loads

const objects = 500_000
const sites = 10_000
const century = 36_525 * 86_400_000

fn listing(address: Int, born: Int, bytes: Int, site: Int) -> (Text, Text) {
  ("ALIVE", "{century} {address} {born} {bytes} 1 {long_site(site)}")
}

// Every site leaks, and the first has most of the objects.
fn send_costliest_run(port: net.Port) -> Bool {
  var age = 60_000
  while age < century {
    is_sent = loads.send(port, "big w", 2 * sites, i => {
      if i % 2 == 1 { listing(0, century - age, 1, i / 2) } else { ("FREE", "{century} 0") }
    })

    if not is_sent { return false }
    age += age / 17
  }

  loads.send(port, "big w", objects, i => if i <= 7 * sites {
    listing(i, 1 + (i - 1) / sites * (century / 9 + 1), 1 << 40, i % sites)
  } else {
    listing(i, i * (century / objects), 1, 0)
  })
}

fn main() {
  client.with_server([exec.EnvVar { name: "STET_MEMORY", value: "512M" }], port => {
    if not send_costliest_run(port) { panic("the first run was refused") }
    loads.use_all_room(port, objects)
    expect_report(port, "SUSPECTS big", sites, "verdict=leak ")
    expect_report(port, "EVIDENCE big {long_site(0)}", 1, "instance=w verdict=leak ")
    for run in ["big w", "s w0", "s w1"] { loads.expect_restart(port, run) }
    expect_report(port, "POSTMORTEM big", sites, "instance=w verdict=leak ")
  })
}
