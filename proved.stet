// What can only be proved from the caller's side. Each kind of proof has a part in laws/.

import ./core/clamping { Exact, Limits, exact, replay, replay_resumes }
import ./runninglevel { Outcome, RunningLevel }

part laws/no_panics, laws/defaults, laws/extra_entry
