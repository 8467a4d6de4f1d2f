// The controls for the passing of time.
import icons { Icon }
import ./clock
import ./farmland

pub view TimeBar() {
  <div class="timebar">
    <button class="ghost pause" on.click={clock.toggle_pause()}>
      if clock.is_paused {
        <Icon name={icons.play}/> "Play"
      } else {
        <Icon name={icons.pause}/> "Pause"
      }
    </button>
    <button class="ghost" disabled={farmland.pivots.is_empty()} on.click={farmland.water_again()}>
      <Icon name={icons.droplets}/>
      "Water again"
    </button>
  </div>
}
