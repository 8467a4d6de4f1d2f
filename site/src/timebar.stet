// The controls for the passing of time.
import icons { Icon }
import ./clock
import ./farmland
import ./seasons { Season }

fn icon_of(season: Season) -> icons.Drawing {
  match season {
    :spring => icons.sprout
    :summer => icons.sun
    :autumn => icons.wheat
    :winter => icons.snowflake
  }
}

pub view TimeBar() {
  <div class="timebar">
    <button class="ghost pause" on.click={clock.toggle_pause()}>
      if clock.is_paused {
        <Icon name={icons.play}/> "Play"
      } else {
        <Icon name={icons.pause}/> "Pause"
      }
    </button>
    <div class="segmented" role="group" aria-label="Season">
      for season in Season.all {
        <button aria-pressed={clock.time_of_year.season == season} on.click={clock.skip_to(season)}>
          <Icon name={icon_of(season)}/>
          {season.label}
        </button>
      }
    </div>
    <button class="ghost" disabled={farmland.pivots.is_empty()} on.click={farmland.water_again()}>
      <Icon name={icons.droplets}/>
      "Water again"
    </button>
  </div>
}
