// The guests' progress along the seam, once the realms have docked.
import ./game

const steps_a_second = 4.5

// How many steps the couple at the head of the line have taken.
pub var progress = 0.0

live length = F64(game.dance?.steps() else 0)
pub live steps_taken = min(@progress, @length).floor().to_int_clamped(0, Int.max_value())
pub live is_over = game.dance is not none and @progress >= @length

task lead {
  restart on game.dance

  @progress = 0.0
  if Window.matches_media("(prefers-reduced-motion: reduce)") { return skip() }

  var last_frame = await Window.next_frame()
  while @progress < @length {
    now = await Window.next_frame()

    // A hidden tab gets no frames, so a long gap counts as a short one.
    @progress = min(@progress + min(now - last_frame, 250.0) / 1000.0 * steps_a_second, @length)
    last_frame = now
  }
}

pub fn skip() { @progress = @length }
