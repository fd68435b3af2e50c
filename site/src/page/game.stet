// The world that the page shows, and its clock. It runs with or without a GPU.
import ../life/world { World }

pub var wetland = World.for_class()

// A hidden tab gets no frames, so the gap between two is limited.
const longest_frame_ms = 250.0

task keep_time {
  var last_frame = await Window.next_frame()
  loop {
    now = await Window.next_frame()
    @wetland.advance(F32(min(now - last_frame, longest_frame_ms) / 1000))
    last_frame = now
  }
}
