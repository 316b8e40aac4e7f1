// The scenes are in scenes/, with a file for each subject. They run the real server on a simulated
// network, disk and clock. scenes/steps.tests has the requests that they share.
import server/scenarios

pub fn with_server(scene: fn()) {
  scenarios.run(main, settings: ["MASTER_NAME=maalem", "MASTER_PASSWORD=maalem password"], scene)
}
