// The time that passes on the farm.
import ./seasons { Season, season_seconds }

pub var seconds = 0.0
pub var is_paused = Window.matches_media("(prefers-reduced-motion: reduce)")

// The calendar has a count of its own, so that skipping to a season doesn't jolt the arms. A page
// that opens paused would never ripen, so it opens ripe.
var calendar_seconds = start_of(if @is_paused { :autumn } else { :spring })

pub live time_of_year = seasons.time_of_year(@calendar_seconds)

fn start_of(season: Season) -> F64 { F64(Int(season)) * season_seconds }

pub fn skip_to(season: Season) { @calendar_seconds = start_of(season) }

pub fn toggle_pause() { @is_paused = not @is_paused }

task tick {
  run while not @is_paused

  var last_frame = await Window.next_frame()
  loop {
    now = await Window.next_frame()

    // A hidden tab gets no frames, so a long gap counts as a short one.
    passed = min(now - last_frame, 500.0) / 1000.0
    @seconds += passed
    @calendar_seconds += passed
    last_frame = now
  }
}
