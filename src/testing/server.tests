// Runs the real main as a server, on a simulated network, disk and clock.
import server/scenarios
import ../main

pub fn with_quota(mebibytes: Size, scenario: fn()) {
  scenarios.run(
    main.main,
    settings: ["serve", "--listen", "127.0.0.1:8090", "--root", "files", "--quota", "{mebibytes}"],
    scenario,
  )
}

pub fn with_server(scenario: fn()) { with_quota(1, scenario) }
