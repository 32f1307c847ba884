// Turns real time into the reel's ticks, and keeps the screen up with them.
import ./screen { Screen }
import ./sifting { ticks_per_second }
import ./studio

const tick_ms = 1000.0 / F64(ticks_per_second)

// A hidden tab gets no frames, and the time that it's away shouldn't become a pause.
const longest_frame_ms = 400.0

pub var screen = Screen(studio.reel.sifting.frame)

live is_screen_behind = @screen.frame != studio.reel.sifting.frame

task keep_time {
  run while (studio.reel.is_running() or @is_screen_behind) and not studio.is_paused
  restart on studio.takes_begun

  var previous = studio.reel.sifting.frame, owed_ms = tick_ms, last_frame: F64? = none
  loop {
    now = await Window.next_frame()
    elapsed_ms = min(now - (last_frame else now), longest_frame_ms)
    last_frame = now
    owed_ms += elapsed_ms
    while owed_ms >= tick_ms {
      owed_ms -= tick_ms
      previous = studio.reel.sifting.frame
      studio.advance()
    }

    whole_ms = u16(elapsed_ms.ceil().to_int_clamped(0, u16.max_value()))
    if studio.reel.sifting.is_moving() {
      between = previous.blended(studio.reel.sifting.frame, owed_ms / tick_ms)
      @screen.show(between, studio.reel.sifting.shake().knock, whole_ms)
    } else if @is_screen_behind {
      @screen.show(studio.reel.sifting.frame, none, whole_ms)
    }
  }
}
