// What the page says about keeping your place, and the button that gives it up.
import ./playback
import ./shelf

// `children` share the button's row.
pub view Keeping(children: view()) {
  <div class="keeping">
    <div id="trouble" role="status">
      if shelf.at_opening is :unreadable {
        <p>"Couldn't read the old diary, so this is a new one."</p>
      }
      if shelf.standing.notice == :carried_on { <p>"The diary was carried on elsewhere."</p> }
      if shelf.standing.notice == :refused {
        <p>"Your place isn't being kept: the browser won't store it."</p>
      }
    </div>
    children()
    <button on.click={playback.offer_to_start_over()}>"Start over"</button>
  </div>
}
