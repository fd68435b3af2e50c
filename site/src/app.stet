// Channels for Eels. rules/ has the water, the works and the stock of eels, and life/ puts them
// together and runs them through the years. Those two have nearly all that's proved. draw/ has the
// shaders, and page/ has the controls.
import widgets/dialog
import widgets/toasts
import ./page/almanac { Almanac }
import ./page/bar { Bar }
import ./page/census { Census }
import ./page/copies { Copies }
import ./page/game
import ./page/goals { Goals }
import ./page/keeping { NotKept }
import ./page/labels { OrangeKey }
import ./page/map { WetlandMap }
import ./page/pointing
import ./page/toolbox { Toolbox }
import ./page/undoing

// A copy replaces the wetland only if the class agrees, and there's just one way to write to
// storage.
claim before game.bring_back(_) { dialog.confirm returned true }
claim never uses Storage.set except [keeping.store]

view Page() {
  <main
    class="page dark"
    on.keydown={undoing.hear_key(event)}
    on.pointerdown={pointing.hear_press(event)}
  >
    <Bar/>
    <WetlandMap/>
    <aside class="panel">
      <div class="notices">
        <NotKept/>
        <OrangeKey viewport={map.frame}/>
      </div>
      <Almanac/>
      <Toolbox/>
      <Census/>
      <Goals/>
      <Copies/>
    </aside>
    <toasts.ToastList style.--map-top="{map.top}px"/>
  </main>
}
