// The limits on the groups of one shape, learned or taught, and how their sizes are counted.

// A report is compared with every group of its shape, so these bound the time that one can take.
// They also keep a single runaway fault from filling the server.
const max_groups_per_shape = 2_000
const max_bytes_per_shape = 4_000_000

pub fn is_too_much_for_a_shape(groups: Int, bytes: Int) -> Bool {
  groups > max_groups_per_shape or bytes > max_bytes_per_shape
}

// What each text of a group counts, beyond its own bytes.
pub const overhead_per_text = 16

pub fn size_of_frames(frames: [Text]) -> Size {
  frames.sum(frame => overhead_per_text + frame.size)
}
