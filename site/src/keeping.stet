// What the page says about keeping your place.
import ./shelf

// `children` are a row of buttons, under whatever there is to say.
pub view Keeping(children: view()) {
  <div class="keeping">
    <div id="trouble" role="status">
      if shelf.at_opening is :unreadable {
        <p>"Couldn't read the old diary, so this is a new one."</p>
      }
      if shelf.notice == :carried_on { <p>"The diary was carried on elsewhere."</p> }
      if shelf.notice == :refused {
        <p>"Your place isn't being kept: the browser won't store it."</p>
      }
    </div>
    children()
  </div>
}
