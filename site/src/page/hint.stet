// A caption over the sea, which says what's under the pointer and what a click or a tap would do.
import page
import ../rules/places { routes }
import ./advice
import ./game
import ./pointing
import ./tools { Tool }

table prompt_for(tool: Tool) -> Str {
  :channel => "Click a dotted line to cut a channel, or a creek to deepen it."
  :wall    => "Click a channel to build a low wall across it."
  :trap    => "Click a channel to set a trap, or a trap to change its weave."
  :remove  => "Click a trap, a wall or a channel that was cut."
}

// The caption lets every press through to the map, which has to ask.
pub fn is_under(event: PointerEvent) -> Bool {
  box = page.rect(".hint") else return false
  box.x <= event.client_x <= box.x + box.width and box.y <= event.client_y <= box.y + box.height
}

pub view Hint() {
  <p class="hint">
    match pointing.target {
      none => "{prompt_for(tools.tool)}"
      some(:pond(pond)) => {
        <b>"{pond.title}. "</b>
        <span>{advice.about_pond(game.lesson.world, pond)}</span>
      }
      some(:route(id, along)) => {
        <b>"{routes[id].title()}. "</b>
        <span>{advice.about_route(game.lesson.world, id)}</span>
        if tools.job_at(id, along) is some(job) {
          gesture = if pointing.is_chosen { "Tap again" } else { "Click" }
          <em>{advice.about_job(game.lesson.world, id, job, gesture)}</em>
        }
      }
    }
  </p>
}
