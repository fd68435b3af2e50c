// Channels for Eels. rules/ has what's proved, life/ moves the eels, draw/ has the shaders, and
// page/ has the controls.
import widgets/toasts
import ./page/almanac { Almanac }
import ./page/bar { Bar }
import ./page/census { Census }
import ./page/goals { Goals }
import ./page/labels { OrangeKey }
import ./page/map { WetlandMap }
import ./page/toolbox { Toolbox }

view Page() {
  <main class="page dark">
    <Bar/>
    <WetlandMap/>
    <aside class="panel">
      <OrangeKey viewport={map.frame}/>
      <Almanac/>
      <Toolbox/>
      <Census/>
      <Goals/>
    </aside>
    <toasts.ToastList/>
  </main>
}
