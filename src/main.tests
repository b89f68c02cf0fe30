// The tests in end_to_end/ run the real main on a simulated machine, by way of this. They have a
// file for each subject, and share the helpers in commands, machine, pausing and scenes.
import server/scenarios

pub fn with_tool(scene: fn()) {
  scenarios.run(main, autostart: false, files: [("documents/letter", "Dear Ann")], scene)
}
