// Runs the real main on a simulated machine. The tests that use this are in scenes/, by subject,
// and what they share is in scenes/helpers/.
import server/scenarios { CommandResult, run_command }

// Runs a test's commands beside an empty map, in the folder m.
pub fn with_map(scene: fn()) { with_map_of(100, scene) }

pub fn with_map_of(side: Int, scene: fn()) {
  scenarios.run(main, autostart: false, () => {
    expect run_command("init m --width {side} --height {side}") == CommandResult {}
    scene()
  })
}
