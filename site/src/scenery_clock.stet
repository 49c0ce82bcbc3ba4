// The clock that the water, the rain and her ears move by, in seconds. It stands still for someone
// who has asked for less motion.
pub fn scenery_time(frame_time: F64) -> F64 {
  if Window.matches_media("(prefers-reduced-motion: reduce)") { 0.0 } else { frame_time / 1000.0 }
}
