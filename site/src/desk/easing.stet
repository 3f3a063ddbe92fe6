// Helpers for timing. Progress always goes from 0 to 1.
import math { pi }

pub fn mix(from: F64, to: F64, progress: F64) -> F64 { from + (to - from) * progress }

// Starts and stops gently.
pub fn eased(progress: F64) -> F64 { progress * progress * (3.0 - 2.0 * progress) }

// Rises from 0 to 1 and falls back.
pub fn hump(progress: F64) -> F64 { (progress * pi).sin() }

// The progress of a stage that only takes up part of the whole.
pub fn stage(progress: F64, start: F64, end: F64) -> F64 {
  ((progress - start) / (end - start)).clamp(0.0, 1.0)
}

// The progress of one of `count` things that start one after another. Each takes `share` of the
// time.
pub fn staggered(progress: F64, index: Int, count: Int, share: F64) -> F64 {
  if progress >= 1.0 { return 1.0 }
  start = (1.0 - share) * F64(index) / F64(max(count - 1, 1))
  stage(progress, start, start + share)
}
