// The loop that moves a picture on with each of the browser's frames.

// A hidden tab gets no frames, so a longer gap counts as only this, and the summer waits for the
// keeper to come back.
const longest_gap_ms = 250.0

// Calls `step` at every frame, with the seconds since the one before. It never returns.
pub fn each_frame(step: fn(F64)) {
  var last_frame = await Window.next_frame()
  loop {
    now = await Window.next_frame()
    step(min(now - last_frame, longest_gap_ms) / 1000.0)
    last_frame = now
  }
}
