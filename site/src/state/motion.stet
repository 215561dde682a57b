import browser

// Calls `show` at each frame with how far along the animation is, and last of all with 1.
pub fn animate(duration: Duration, show: fn(F64)) {
  if not window.match_media("(prefers-reduced-motion: reduce)").matches {
    start = await Window.next_frame()
    loop {
      share = (await Window.next_frame() - start) / F64(duration.ms())
      if share >= 1.0 { break }
      show(share)
    }
  }

  show(1.0)
}
