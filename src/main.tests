// A scene is a test that runs the real server on a simulated network, disk and clock. This starts
// the server for them, and they're in scenes/, with a file for each job.
//
// A scene whose title begins "whatever fails" runs many times, with a crash, a power loss, a full
// disk or a failed sync at each write.
import server/scenarios { run_command }

pub const admin_token = "the-administrator's-token"

pub fn with_server(scene: fn()) {
  scenarios.run(main, settings: ["ADMIN_TOKEN={admin_token}"], scene)
}

test "the server doesn't start without a long enough token for the administrator" with scenarios {
  scenarios.run(main, autostart: false, () => {
    ended = run_command(each("", "ADMIN_TOKEN=only-15-letters"))
    expect ended.exit_code == 2 and ended.stderr.contains("ADMIN_TOKEN")
  })
}
