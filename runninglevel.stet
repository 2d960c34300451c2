// An editable sequence of gains and losses, applied to a level with a floor and a ceiling.

pub module

import ./core/clamping

pub type Outcome = clamping.Outcome
