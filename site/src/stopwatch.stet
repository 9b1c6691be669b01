// Times an animation that lasts for `duration` seconds. It asks for frames only while it's running.
pub helper stopwatch(duration: F64) {
  pub var seconds = duration
  pub live is_running = @seconds < duration

  // Someone who has asked for less motion sees only how it ends.
  pub fn start() {
    @seconds = if Window.matches_media("(prefers-reduced-motion: reduce)") { duration } else { 0.0 }
  }

  pub fn finish() { @seconds = duration }

  task tick {
    run while @is_running

    var last_frame = await Window.next_frame()
    loop {
      now = await Window.next_frame()

      // A hidden tab gets no frames, so a long gap counts as a short one.
      @seconds = min(@seconds + min(now - last_frame, 100.0) / 1000.0, duration)
      last_frame = now
    }
  }
}
