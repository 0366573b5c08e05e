// Runs the real server on a simulated network, disk and clock, where today is 2027-03-01. The tests
// that do so are in scenes/, with a file for each subject.
import server/scenarios

pub const admin_token = "a-long-token-for-the-tests"

pub fn with_server(scene: fn()) {
  scenarios.run(main, settings: ["ADMIN_TOKENS=root:{admin_token}"], scene)
}

// Starts the server on the files of a data folder.
pub fn with_saved_files(files: [(Str, [u8])], scene: fn()) {
  settings = ["ADMIN_TOKENS=root:{admin_token}", "DATA=."]
  scenarios.run(main, settings: settings, files: files, scene)
}
