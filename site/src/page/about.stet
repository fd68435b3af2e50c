// Where the idea comes from, and how the wetland works.
import widgets/dialog

pub view About(on.close) {
  <dialog.Dialog class="about" aria-label="About this wetland" on.close={on.close()}>
    // A dialog scrolls to where its focus begins, which would otherwise be "Close".
    <h2 tabindex="-1" autofocus>"With credit to the Gunditjmara people"</h2>
    <p>
      "At Budj Bim, in south-western Victoria, the Gunditjmara have used channels, weirs and woven "
      "baskets to guide, keep and harvest kooyang, the short-finned eel. Their stone works go back "
      "at least 6,600 years, and they care for that Country today."
    </p>
    <p>
      "Their eel farming inspired this page, but the wetland here is invented, with all of its names "
      "and numbers. It isn't a map of Budj Bim, and it doesn't speak for the Gunditjmara."
    </p>
    <h3>"A year in this wetland"</h3>
    <ul>
      <li>
        <b>"Rains. "</b>
        "The water rises, and silver eels take the open way to the sea that has the fewest channels."
      </li>
      <li><b>"Flood. "</b>"Young eels come in from the sea and spread inland."</li>
      <li><b>"Ebb. "</b>"The high channels close, and large eels drift downstream."</li>
      <li><b>"Dry. "</b>"Eels in a pond that's cut off survive, but grow slowly."</li>
    </ul>
    <p>
      "An orange ring marks a pond whose every exit lies above the coming low water. Silver trails "
      "show where eels have swum in a season, with more threads on a busier route."
    </p>
    <footer><button on.click={on.close()}>"Close"</button></footer>
  </dialog.Dialog>
}
