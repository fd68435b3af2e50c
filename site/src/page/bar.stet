// The bar along the top, with the controls for time and trails.
import icons { Icon }
import widgets/dialog
import ../rules/water { Season }
import ./about { About }
import ./game { Pace }
import ./records { Records }

pub view Bar() {
  var shows_records = false
  var shows_about = false

  <header class="bar">
    <hgroup>
      <h1>"Channels for Eels"</h1>
      <p>
        "An invented wetland, inspired by the ancient eel farming of the Gunditjmara people of Australia"
      </p>
    </hgroup>
    <TrailPicker/>
    <PacePicker/>
    <div>
      <button class="small ghost" on.click={@shows_records = true}>"Yearbook"</button>
      <button class="small ghost" on.click={@shows_about = true}>"About"</button>
      <button class="small ghost" on.click={start_again()}>"Start again"</button>
    </div>
  </header>
  if @shows_records { <Records on.close={@shows_records = false}/> }
  if @shows_about { <About on.close={@shows_about = false}/> }
  <dialog.ConfirmDialog/>
}

action start_again() {
  skip if running

  detail = "Your works, your yearbook and your challenges will be lost."
  if await dialog.confirm(
    "Go back to year 1?",
    detail: detail,
    accept: "Clear the wetland",
    is_destructive: true,
  ) {
    game.start_again()
  }
}

view TrailPicker() {
  <div class="segmented" role="group" aria-label="Which season's trails to show">
    <button
      class="small"
      aria-pressed={game.trail_season is none}
      on.click={game.show_trails(none)}
    >
      "Trails now"
    </button>
    for season in Season.all {
      <button
        class="small"
        aria-pressed={game.trail_season == season}
        disabled={not game.lesson.world.has_seen(season)}
        on.click={game.show_trails(season)}
      >
        {season.title}
      </button>
    }
  </div>
}

table icon_of(pace: Pace) -> icons.Drawing {
  :paused => icons.pause
  :usual  => icons.play
  :fast   => icons.fast_forward
}

view PacePicker() {
  <div class="segmented" role="group" aria-label="How fast time passes">
    for pace in Pace.all {
      <button
        class="small"
        aria-label={pace.title}
        aria-pressed={game.pace == pace}
        on.click={game.set_pace(pace)}
      >
        <Icon name={icon_of(pace)}/>
      </button>
    }
  </div>
}
