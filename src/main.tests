// The tests in scenes/ run the real main on a simulated network and clock.
import server/scenarios

pub fn with_server(scenario: fn()) {
  settings = ["--publishers", "127.0.0.1:8090", "--readers", "127.0.0.1:9001"]
  scenarios.run(main, settings: settings, scenario)
}
