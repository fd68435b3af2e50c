// Where all of the eels are.
import ./game
import ./sizes { Sizes }

pub view Census() {
  live census = game.wetland.stock.census()

  <section>
    <h2>"{@census.entered.with_commas()} eels have entered"</h2>
    <dl class="fates">
      <div><dt>"swimming"</dt><dd>{@census.swimming.with_commas()}</dd></div>
      <div><dt>"caught"</dt><dd>{@census.caught.with_commas()}</dd></div>
      <div><dt>"gone to sea"</dt><dd>{@census.gone_to_sea.with_commas()}</dd></div>
    </dl>
    <Sizes/>
  </section>
}
