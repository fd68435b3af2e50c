// The list of challenges, each of which is ticked off for good once it's met.
import icons { Icon }
import ../life/challenges { Challenge }
import ./game

pub view Goals() {
  <section>
    <header>
      <h2>"Challenges"</h2>
      <span class="muted">
        "{game.lesson.world.challenges_met.size} of {Challenge.all.size} done"
      </span>
    </header>
    <ul>
      for challenge in Challenge.all {
        is_met = game.lesson.world.challenges_met.has(challenge)
        <li class.met={is_met}>
          <Icon name={if is_met { icons.circle_check } else { icons.circle }}/>
          if is_met { <span class="sr-only">"Done: "</span> }
          {challenge.title}
        </li>
      }
    </ul>
  </section>
}
