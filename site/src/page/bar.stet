// The bar along the top, with the controls for time and trails.
import icons { Icon }
import ../rules/water { Season }
import ./game { Pace }

pub view Bar() {
  <header class="bar">
    <hgroup>
      <h1>"Channels for Eels"</h1>
      <p>
        "An invented wetland, inspired by the ancient eel farming of the Gunditjmara people of Australia"
      </p>
    </hgroup>
    <TrailPicker/>
    <PacePicker/>
  </header>
}

view TrailPicker() {
  <div class="segmented" role="group" aria-label="Which season's trails to show">
    <button
      class="small"
      aria-pressed={game.trail_season is none}
      on.click={game.show_trails(none)}
    >
      "Trails now"
    </button>
    for season in Season.all {
      <button
        class="small"
        aria-pressed={game.trail_season == season}
        disabled={not game.wetland.has_seen(season)}
        on.click={game.show_trails(season)}
      >
        {season.title}
      </button>
    }
  </div>
}

table icon_of(pace: Pace) -> icons.Drawing {
  :paused => icons.pause
  :usual  => icons.play
  :fast   => icons.fast_forward
}

view PacePicker() {
  <div class="segmented" role="group" aria-label="How fast time passes">
    for pace in Pace.all {
      <button
        class="small"
        aria-label={pace.title}
        aria-pressed={game.pace == pace}
        on.click={game.set_pace(pace)}
      >
        <Icon name={icon_of(pace)}/>
      </button>
    }
  </div>
}
