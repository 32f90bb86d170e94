// Fills a small server with each kind of run whose postmortem is large, and then restarts them all,
// 50 at a time. Each has to leave its whole postmortem, and a short report has to be answered
// afterward.
import exec
import tasks
import ./client { exchange, expect_report, expect_start, hour }
import ./loads
import ./runs { Run }

// The store keeps the start that sites share just once, but a postmortem has each in full.
table Shape   | sites: Size | folder: Literal {
  long_sites  | 500         | "long"
  like_sites  | 500         | "like"
  short_sites | 2_000       | "short"
  long_names  | 1           | "names"
}

fn Shape.site(self, number: Int) -> Text {
  match self {
    :long_sites => "{number}".pad_end(1_024, 'x')
    :like_sites => "{number}".pad_start(1_024, 'x')
    :short_sites | :long_names => "{number}"
  }
}

fn restart(run: Run, shape: Shape) {
  run.restart()
  if shape is not :long_names { return }
  hellos = List.filled_by(17, i => Run { ..run, name: "{i}".pad_end(255, 'n') }.hello())
  for reply in exchange(run.port, hellos.join("\n"), hellos.size) {
    expect_start(reply, "OK next=1")
  }
}

fn try_shape(shape: Shape) {
  variables = [client.memory_limit("64M"), exec.EnvVar { name: "DATA", value: "{shape.folder}" }]

  client.with_server(variables, number: Int(shape), port => {
    big = Run { port, service: "big" }
    big.send(loads.dense_leak(50_000))
    events = loads.leaks(shape.sites, hours: 6, number => shape.site(number))
    whole = loads.count_accepted(
      k => k < 9_000 and Run { port, service: "s{k}" }.offer(events, until: 10 * hour)
    )

    _ = tasks.map_index(whole, max_tasks: 50, k => restart(Run { port, service: "s{k}" }, shape))
    expect_report(port, "SUSPECTS big", 1, "verdict=leak ")
    big.restart()
    for k in 0..whole {
      expect_report(port, "POSTMORTEM s{k}", shape.sites, "instance=w verdict=leak ")
    }
  })
}

fn main() { _ = tasks.map(Shape.all, shape => try_shape(shape)) }
