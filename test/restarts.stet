// Fills a small server with each kind of run whose postmortem is large, and then restarts them all,
// 50 at a time. Each has to leave its whole postmortem, and a short report has to be answered
// afterward.
import exec
import net
import tasks
import ./client { exchange, expect_report, expect_start }
import ./loads

// The store keeps the start that sites share just once, but a postmortem has each in full.
table Shape   | sites: Size | folder: Literal {
  long_sites  | 500         | "long"
  like_sites  | 500         | "like"
  short_sites | 2_000       | "short"
  long_names  | 1           | "names"
}

fn Shape.site(self, number: Int) -> Text {
  match self {
    :long_sites => "{number}".pad_end(1_024, 'x')
    :like_sites => "{number}".pad_start(1_024, 'x')
    :short_sites | :long_names => "{number}"
  }
}

fn restart(port: net.Port, shape: Shape, run: Str) {
  loads.expect_restart(port, run)
  if shape is not :long_names { return }
  hellos = List.filled_by(17, i => "HELLO {run} {"{i}".pad_end(255, 'n')} 0")
  for reply in exchange(port, hellos.join("\n"), hellos.size) { expect_start(reply, "OK next=1") }
}

fn try_shape(shape: Shape) {
  variables = [
    exec.EnvVar { name: "STET_MEMORY", value: "64M" },
    exec.EnvVar { name: "DATA", value: "{shape.folder}" },
  ]

  client.with_server(variables, number: Int(shape), port => {
    if not loads.dense_run(port, "big w", 50_000) { panic("the first run was refused") }
    whole = loads.fill(k => {
      k < 9_000 and loads.leaky_run(port, "s{k} w", shape.sites, 6, number => shape.site(number))
    })

    _ = tasks.map_index(whole, max_tasks: 50, k => restart(port, shape, "s{k} w"))
    expect_report(port, "SUSPECTS big", 1, "verdict=leak ")
    loads.expect_restart(port, "big w")
    for k in 0..whole {
      expect_report(port, "POSTMORTEM s{k}", shape.sites, "instance=w verdict=leak ")
    }
  })
}

fn main() { _ = tasks.map(Shape.all, shape => try_shape(shape)) }
