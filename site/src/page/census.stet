// Where all of the eels are.
import ./game
import ./sizes { Sizes }

pub view Census() {
  live census = game.lesson.world.stock.census()
  live tally = game.lesson.world.this_year

  <section>
    <h2>"{@census.entered.with_commas()} eels have entered"</h2>
    <dl class="fates">
      <div><dt>"swimming"</dt><dd>{@census.swimming.with_commas()}</dd></div>
      <div><dt>"caught"</dt><dd>{@census.caught.with_commas()}</dd></div>
      <div><dt>"gone to sea"</dt><dd>{@census.gone_to_sea.with_commas()}</dd></div>
    </dl>
    <p>
      "This year: {@tally.kilograms()} kg taken, {@tally.spawners.with_noun("silver eel", "silver eels")} to sea."
    </p>
    <Sizes/>
  </section>
}
