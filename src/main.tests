// Runs the real main on a simulated machine. The tests that do so are in command/, by subject.
import server/scenarios

// Runs a scene in which the folder c has no greens yet, and a cups.csv with no cups.
pub fn with_course(scene: fn()) {
  files: [(Str, [u8]); 1] = [("c/cups.csv", "date,green,x,y\n")]
  scenarios.run(main, autostart: false, files: files, scene)
}
