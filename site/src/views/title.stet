// The first screen.
import icons { Icon }
import ../game
import ../headphones

fn set_out() {
  headphones.put_on()
  game.set_out(game.number)
}

pub view Title() {
  <section class="layer title">
    <div class="words">
      <h1>"Bells " <small>"in the "</small> "Whiteout"</h1>
      <p class="lead">
        "The snow is closing in, and the inn is across the valley. "
        "Soon you'll see nothing at all. Turn your head, listen, and find your way by ear."
      </p>
      <div class="row">
        <button class="primary" autofocus on.click={set_out()}>"Set out"</button>
        <span class="advice"><Icon name={icons.headphones}/>"Wear headphones"</span>
      </div>
    </div>
  </section>
}
