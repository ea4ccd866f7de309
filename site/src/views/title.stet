// The first screen.
import icons { Icon }
import ../game

pub view Title() {
  <section class="layer title">
    <div class="words">
      <h1>"Bells " <small>"in the "</small> "Whiteout"</h1>
      <p class="lead">
        "The snow is closing in, and the inn is across the valley. "
        "Soon you'll see nothing at all. Turn your head, listen, and find your way by ear."
      </p>
      <div class="row">
        <button class="primary" autofocus on.click={game.set_out(game.number)}>"Set out"</button>
        <span class="advice"><Icon name={icons.headphones}/>"Wear headphones"</span>
      </div>
    </div>
  </section>
}
