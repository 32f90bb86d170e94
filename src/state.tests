const now = Moment.epoch()
const web_1 = Hello { service: "shop", instance: "web-1", run: "first", startup: 0 }

test "a run is resumed by its name, and another name is a restart" {
  var state = State()
  id = state.greet(web_1, now).id
  expect state.greet(web_1, now).id == id
  expect state.greet(Hello { ..web_1, run: "second" }, now).id != id
}

test "at the quota a new instance is refused, and a known one can still restart" {
  var state = State()
  for i in 0..max_instances { _ = state.greet(Hello { ..web_1, instance: "web-{i}" }, now) }
  expect state.greet(Hello { ..web_1, instance: "extra" }, now) fails :full
  expect state.greet(Hello { ..web_1, run: "second" }, now).name == "second"
}
