// What's on the screen while she walks.
import icons { Icon }
import ../controls { Control }
import ../game
import ../world/obstacles { Touch, touch_at }
import ./bearings
import ./rest { Rest }
import ./sound_ring
import ./village_map { VillageMap }

const turn_per_pixel = 0.25.to_radians()

pub view Walk() {
  live touch = touch_at(game.valley.village, game.journey.traveler.position)

  <section class="layer walk">
    <Gaze/>
    <header>
      <h1>"Valley {game.number}"</h1>
      <sound_ring.Switch/>
      <button class="ghost" on.click={game.pause()}><Icon name={icons.pause}/>"Pause"</button>
    </header>
    <VillageMap/>
    <footer>
      if sound_ring.is_shown { <div class="earshot"><sound_ring.Ring/></div> }
      <div class="words">
        <bearings.Report/>
        <p class="feeling" role="status">
          if game.walked == 0.0 and game.report is none {
            "Stand and listen. Face a sound, and press its name"
            <span class="by-keys">", or 1 to 4,"</span>
            " to take a bearing."
          } else {
            {feeling(@touch)}
          }
        </p>
      </div>
      <bearings.Buttons/>
      <div class="pads">
        <Pad control={:left} label="Turn left"><Icon name={icons.rotate_ccw}/></Pad>
        <Pad control={:forward} label="Walk"><Icon name={icons.footprints}/></Pad>
        <Pad control={:right} label="Turn right"><Icon name={icons.rotate_cw}/></Pad>
      </div>
      <p class="keys">
        <kbd>"←"</kbd> <kbd>"→"</kbd>
        " or drag to turn · "
        <kbd>"↑"</kbd>
        " to walk · "
        <kbd>"Esc"</kbd>
        " for help"
      </p>
    </footer>
    if game.phase == :paused { <Rest/> }
  </section>
}

fn feeling(touch: Touch) -> Text {
  match touch {
    :open(:snow) => "Deep snow."
    :open(:road) => "Packed snow. This is a road."
    :wall(place) => "The {place.name} looms out of the snow."
    :cottage => "A cottage. Nobody comes to the door."
    :mountainside => "The ground climbs too steeply here. Turn back."
  }
}

// Dragging anywhere on the snow turns her head.
view Gaze() {
  var pointer: Int? = none

  <div
    class="layer gaze"
    on.pointerdown={if event.button == 0 { @pointer = event.id }}
    on.pointermove={if @pointer == event.id { game.turn(event.dx * turn_per_pixel) }}
    on.pointerup={if @pointer == event.id { @pointer = none }}
    on.pointercancel={if @pointer == event.id { @pointer = none }}
  ></div>
}

// A button that acts for as long as it's held. The empty handler makes it hear a release outside.
view Pad(control: Control, label: Str, children: view()) {
  <button
    class="plain pad"
    class.held={controls.is_held(control)}
    on.pointerdown={if event.button == 0 { controls.press_button(control) }}
    on.pointermove={}
    on.pointerup={controls.release_button(control)}
    on.pointercancel={controls.release_button(control)}
    on.contextmenu.prevent={}
    tabindex="-1"
  >
    children()
    {label}
  </button>
}
