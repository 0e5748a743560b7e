// Frames are named by the caller, and two names mean the same frame only if they're exactly equal.

import ./problem { Problem }

internal fn check_frame(expected: Str, found: Str) fails Problem {
  if found != expected { fail :wrong_frame(expected, found) }
}
