// The tests in src/scenes run the real main on a simulated network, disk and clock. There's a file
// for each subject. They make their calls with requests.tests, and read the answers with
// events.tests.
import server/scenarios

pub fn with_server(scene: fn()) { scenarios.run(main, settings: ["--port", "8090"], scene) }
