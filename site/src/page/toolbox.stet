// The controls for choosing a tool and setting it.
import icons { Icon }
import ../rules/trap
import ./advice
import ./game
import ./tools { Tool }
import ./undoing { UndoButton }

table icon_of(tool: Tool) -> icons.Drawing {
  :channel => icons.shovel
  :wall    => icons.brick_wall
  :trap    => icons.funnel
  :remove  => icons.eraser
}

pub view Toolbox() {
  live stone = game.lesson.world.works.stone_left

  <section>
    <header class="build">
      <h2>"Build"</h2>
      <UndoButton/>
      <span class="muted">"{@stone.with_noun("load", "loads")} of stone left"</span>
    </header>
    <div class="tools" role="group" aria-label="Tool">
      for tool in Tool.all {
        <button aria-pressed={tools.tool == tool} on.click={tools.choose(tool)}>
          <Icon name={icon_of(tool)}/>
          {tool.title}
        </button>
      }
    </div>
    <div class="setting"><Setting/></div>
  </section>
}

view Setting() {
  live year = game.lesson.world.year()

  match tools.tool {
    :channel => {
      <b>"Bed at {tools.bed} cm"</b>
      <input
        type="range"
        aria-label="Height of the bed"
        min="0"
        max="180"
        step="10"
        value={tools.bed}
        on.input={tools.set_bed(value)}
      />
      <p>{advice.when_open(tools.bed, @year)}</p>
    }
    :wall => {
      <b>"Top at {tools.wall_top} cm"</b>
      <input
        type="range"
        aria-label="Height of the wall"
        min="10"
        max="200"
        step="10"
        value={tools.wall_top}
        on.input={tools.set_wall_top(value)}
      />
      <p>{advice.when_open(tools.wall_top, @year)}</p>
    }
    :trap => {
      <b>"Gaps of {tools.weave} mm"</b>
      <input
        type="range"
        aria-label="Weave"
        min={trap.finest_weave}
        max={trap.widest_weave}
        value={tools.weave}
        on.input={tools.set_weave(value)}
      />
      <p>"Eels under {trap.shortest_held_by(tools.weave) / 10} cm long slip through."</p>
    }
    :remove => <p>"You get the stone back, and any eels in a trap swim free."</p>
  }
}
