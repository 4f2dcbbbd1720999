// There is one key, and many ways to press it. The finger that landed last has it, as on a pipe
// that plays one note at a time, so one that lingers can't block a tap or cut a note short.

pub type Finger = keyboard(key: Text) | pointer(id: Int)

// Fingers that land within this many milliseconds make one press. Two notes can't be played so
// close.
const together = 80.0

// The fingers that are making the latest press, and when that began.
pub type Grip { fingers: List<Finger>, since: F64 }

pub fn Grip.new() -> Grip { Grip { fingers: [], since: 0.0 } }

pub fn Grip.is_down(self) -> Bool { not @fingers.is_empty() }

// Returns true if this begins a new press.
pub fn Grip.land(edit self, finger: Finger, time_stamp: F64) -> Bool {
  // The 80 is the owner's, and is written out so that a change to `together` is caught.
  claim result == (old @fingers.is_empty() or time_stamp - old @since >= 80.0)
  claim identical(@since, if result { time_stamp } else { old @since })

  is_new = not @is_down() or time_stamp - @since >= together
  if is_new { self = Grip { fingers: [], since: time_stamp } }
  @fingers.push(finger)
  is_new
}

// Returns true if this ends the press.
pub fn Grip.lift(edit self, finger: Finger) -> Bool {
  was_down = @is_down()
  @fingers.retain(other => other != finger)
  was_down and not @is_down()
}
