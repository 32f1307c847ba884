// What can be done with a finished poster.
import icons { Icon }
import ./message { PartCount }
import ./saving
import ./studio
import ./timing { Timing, seconds }

pub view Keeping() {
  live is_finished = studio.reel.is_finished()
  live is_playing = studio.reel.is_looping and not studio.is_paused
  live note = if @is_finished {
    summary(studio.reel.timing, studio.reel.sifting.parts())
  } else {
    "Sift to the last tap, and it’s yours."
  }

  <div class="row">
    <button
      class="primary save"
      disabled={not @is_finished or saving.save.running}
      on.click={saving.save(studio.reel)}
    >
      <Icon name={icons.download}/>
      if saving.save.running { "Saving… {saving.percent_saved}%" } else { "Save as a looping GIF" }
    </button>
    <button disabled={not @is_finished} on.click={studio.play_or_pause()}>
      <Icon name={if @is_playing { icons.pause } else { icons.play }}/>
      if @is_playing { "Pause the loop" } else { "Play the loop" }
    </button>
  </div>
  <p class="summary muted">{@note}</p>
}

// The last taps of a finished timing are its parts' own.
fn summary(shaking: Timing, parts: PartCount) -> Text {
  taps =
    List.filled_by(shaking.cues.size, i => Int(i)).filter(i => shaking.cues[i].gesture is :tap(_))
  pauses = match taps.last_items(parts).map(i => seconds(shaking.pause_before(i))) {
    [only] => "a pause of {only} before the last tap"
    [first, second] => "pauses of {first} and {second} before the last two taps"
    [first, second, third] => "pauses of {first}, {second} and {third} before the last three taps"
    else => panic("a finished timing has a tap for each part")
  }

  "A loop of {seconds(shaking.loop_ticks())}, with {pauses}."
}
