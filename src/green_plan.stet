// All that's decided about one green.
import ./breaches { Breach }
import ./planner { Entry }
import ./request { Request }

// All of a course's plans cover the same days.
pub data GreenPlan { name: Text, request: Request, entries: List<Entry>, breaches: List<Breach> }

// Whether every day has a cup, and no saved cup breaks a rule. The exit code is 0 just if every
// green's plan is sound.
pub fn GreenPlan.is_sound(self) -> Bool {
  @breaches.is_empty() and @entries.all(entry => entry.outcome is not :no_spot(_))
}
