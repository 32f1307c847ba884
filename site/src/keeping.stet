// What can be done with a finished poster.
import icons { Icon }
import ./saving
import ./studio
import ./timing { Timing, seconds }

pub view Keeping() {
  live is_finished = studio.reel.is_finished()
  live is_playing = studio.reel.is_looping and not studio.is_paused
  live note = if @is_finished {
    summary(studio.reel.timing)
  } else {
    "Sift to the last tap, and it’s yours."
  }

  <div class="row">
    <button
      class="primary save"
      disabled={not @is_finished or saving.save.running}
      on.click={saving.save(studio.reel)}
    >
      <Icon name={icons.download}/>
      if saving.save.running { "Saving… {saving.percent_saved}%" } else { "Save as a looping GIF" }
    </button>
    <button disabled={not @is_finished} on.click={studio.play_or_pause()}>
      <Icon name={if @is_playing { icons.pause } else { icons.play }}/>
      if @is_playing { "Pause the loop" } else { "Play the loop" }
    </button>
  </div>
  <p class="summary muted">{@note}</p>
}

fn summary(shaking: Timing) -> Text {
  "A loop of {seconds(shaking.loop_ticks())}, with a pause of {seconds(shaking.pause_before(shaking.cues.size - 1))} before the last tap."
}
