// The tests of the whole command are in end_to_end/, with a file for each subject.
import server/scenarios

// Runs `scene` on a simulated machine, where each command starts the real main.
pub fn with_tool(scene: fn()) { scenarios.run(main, autostart: false, scene) }
