// The end of a walk, when the snow clears.
import page
import ../game
import ../world/journey { Journey }
import ../world/scores/scored_bearing { median_error }
import ./landscape
import ./track { Track }

pub view Ending() {
  // The buttons appear under the finger that was tapping Walk, so they wait a moment.
  live is_too_soon = game.lingered < 1.5
  live warning = game.new_start?.warning()
  var is_list_open = false

  // The summary wraps in a narrow window, and grows when its list is opened. So only measuring it
  // after each of those tells how much it covers.
  task measure_summary {
    restart on landscape.screen, @is_list_open

    await next_draw()
    summary = page.rect(".summary") else return
    landscape.keep_above(summary.y)
  }

  <section class="layer ending">
    if game.clearness == 1.0 { <Track/> }
    <div class="summary">
      // The focus comes here and not to a button, so that a stray key can't skip the view.
      <h1 tabindex="-1" autofocus>
        if game.journey.has_arrived { "You reach the inn" } else { "The snow lifts at last" }
      </h1>
      <Figures journey={game.journey}/>
      <div class="row">
        <button class="primary" disabled={@is_too_soon} on.click={game.set_out(game.next_number)}>
          "Next valley"
        </button>
        <button disabled={@is_too_soon} on.click={game.try_again()}>"Try again"</button>
        if game.new_start is not none {
          <button
            disabled={@is_too_soon}
            aria-describedby={if @warning is none { none } else { "warning" }}
            on.click={game.set_out_from_here()}
          >
            "Set out from here"
          </button>
        }
      </div>
      if @warning is some(warning) { <p id="warning">{warning}</p> }
      if not game.scored_bearings.is_empty() {
        <details on.toggle={@is_list_open = not @is_list_open}>
          <summary>"Your bearings"</summary>
          // It scrolls if it's long, so the keyboard has to be able to reach it.
          <ol tabindex="0" aria-label="How far from each landmark you faced">
            for i, scored in game.scored_bearings key i { <li>{scored.verdict(game.valley)}</li> }
          </ol>
        </details>
      }
    </div>
  </section>
}

view Figures(journey: Journey) {
  here = journey.traveler.position

  <dl>
    <Figure label="Time" value={clock(journey.time)}/>
    <Figure label="Walked" value={meters(journey.meters)}/>
    <Figure label="By road" value={meters(journey.meters_on_road)}/>
    if journey.has_arrived {
      <Figure label="As the crow flies" value={meters(journey.start.position.distance_to(here))}/>
    } else {
      <Figure label="From the inn" value={meters(game.valley.village.inn.distance_to(here))}/>
    }
    if median_error(game.valley.village, game.scored_bearings) is some(degrees) {
      <Figure label="Median error" value="{degrees.to_fixed(0)}°"/>
    }
  </dl>
}

view Figure(label: Str, value: Str) {
  <div><dt>{label}</dt><dd>{value}</dd></div>
}

fn meters(length: F64) -> Text { "{length.to_fixed(0)} m" }

fn clock(seconds: F64) -> Text {
  whole = seconds.round().to_int_clamped(0)
  "{whole / 60}:{(whole % 60).zero_pad(2)}"
}

expect clock(59.7) == "1:00" and clock(125.2) == "2:05"
