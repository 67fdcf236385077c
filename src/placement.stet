// Where a frame lies compared with the stack's first frame, and which of its features say so.

import ./alignment { Fit }
import ./geometry { Shift }

pub data Placement { fit: Fit, by: Voters }

pub type Voters =
  // All of the frame. If it has specks, they drown the rest.
  | whole
  // The dimmer features that recent frames have had.
  | dim
  // The dimmer features from before an odd frame.
  | earlier

pub fn Placement.shift(self) -> Shift { @fit.shift() }
