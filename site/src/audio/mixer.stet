// Turns a scene and a listener into the samples for a pair of headphones. It runs on the browser's
// audio thread and keeps its own time there, while the page tells it where she is.
import ../world/hearing { Listener, Source }
import ../world/journey { Footfall }
import ../world/vector { Vector }
import ../world/voice { Voice }
import ../world/wind { Wind }
import ./belfry { whole_ms }
import ./channel { Channel, Instant }
import ./gale { Gale }
import ./instruments { step_seconds, step_slots }
import ./recording { Recording }

const fade_seconds = 0.04

// If the sound has stalled for longer than this, it skips ahead to the page's time.
const longest_lag = 0.3

// The default is silence.
pub data Scene { sources: List<Source> = [], wind: Wind = Wind {} }

// What the page says on each frame. The footfall is her latest.
pub data Cue {
  time: F64 = 0.0,
  listener: Listener = Listener {},
  footfall: Footfall? = none,
  storm: F64 = 0.0,
  volume: F64 = 1.0,
  is_paused: Bool = false,
}

// All that the page can tell the mixer.
pub type Order = play(Scene, Cue) | follow(Cue)

data Step { channel: Channel, ends_at: F64 }

pub type Mixer {
  pub readonly rate: F64,
  recordings: List<Recording>,
  next_scene: Scene? = none,
  cue: Cue = Cue {},
  now: Instant = Instant { time: 0.0, listener: Listener {}, wind: Wind {} },
  eased_position: Vector = Vector {},
  storm: F64 = 0.0,
  channels: List<Channel> = [],
  steps: List<Step> = [],
  gale: Gale = Gale(),
  volume: F64 = 0.0,
  is_fading_out: Bool = false,
}

pub fn Mixer.new(rate: F64) -> Mixer {
  Mixer.with_recordings(rate, Voice.all.map(instruments.record))
}

// There's a recording for each voice, in order.
pub fn Mixer.with_recordings(rate: F64, take recordings: List<Recording>) -> Mixer {
  Mixer { rate, recordings }
}

pub fn Mixer.obey(edit self, order: Order) {
  match order {
    :play(scene, cue) => @play(scene, cue)
    :follow(cue) => @follow(cue)
  }
}

// Fades out, and then starts this scene from the latest cue.
fn Mixer.play(edit self, scene: Scene, cue: Cue) {
  @next_scene = scene
  @cue = cue
  @is_fading_out = true
}

fn Mixer.follow(edit self, cue: Cue) {
  // A cue can come late, so one that's behind never turns the clock back.
  if cue.is_paused or cue.time > @now.time + longest_lag { @is_fading_out = true }
  if cue.footfall is some(footfall) and cue.footfall != @cue.footfall { @tread(footfall) }
  @cue = cue
}

fn Mixer.tread(edit self, footfall: Footfall) {
  voice: Voice = match footfall.ground {
    :snow => :snow_step
    :road => :road_step
  }

  started_at = @now.time - F64(footfall.number % step_slots) * step_seconds
  channel = Channel(Source { voice, motion: :fixed(footfall.foot()) }, started_at: started_at)
  @steps.push(Step { channel, ends_at: @now.time + 0.9 * step_seconds })
}

// Fills a block with left and right samples in turn.
pub fn Mixer.fill(edit self, edit output: [F32]) {
  if @is_fading_out and @volume == 0.0 {
    if @cue.is_paused {
      output.fill(0.0)
      return
    }

    @start_again()
  }

  @advance(F64(output.size / 2) / @rate)

  var block = List.filled(output.size, 0.0)
  @gale.mix(edit block, @storm, @now, @rate)
  for edit each in @channels {
    each.toll(@now, not @is_fading_out)
    each.mix(edit block, @recordings[Int(each.source.voice)], @now, @rate)
  }

  for edit step in @steps {
    step.channel.mix(edit block, @recordings[Int(step.channel.source.voice)], @now, @rate)
  }

  // If the scene is to go on, a stroke that has only just fallen gets time to be heard.
  is_held = @next_scene is none and @channels.any(each => each.is_just_struck())
  change = (if @is_fading_out and not is_held { -0.5 } else { 0.5 }) / (fade_seconds * @rate)
  for i, sample in block {
    @volume = max(min(@volume + change, @cue.volume), 0.0)
    output[i] = F32(limit(sample * @volume))
  }
}

// Once it's silent, the mixer can jump to the cue's time and place, and to another scene.
fn Mixer.start_again(edit self) {
  if @next_scene.take() is some(scene) {
    @channels = scene.sources.map(source => Channel(source))
    @now.wind = scene.wind
  }

  for edit each in @channels { each.break_off() }
  @now.skipped_ms += whole_ms(@cue.time - @now.time)
  @now.time = @cue.time
  @now.listener = @cue.listener
  @eased_position = @cue.listener.position
  @steps.clear()
  @is_fading_out = false
}

// Cues come in jumps, so the listener eases after them. Her position is eased twice, because any
// jerk in her speed would be heard as a warble in pitch.
fn Mixer.advance(edit self, seconds: F64) {
  time = @now.time + seconds
  @now.time = time
  @steps.retain(step => step.ends_at > time)

  // While the sound fades out, the cue may already be for another scene.
  if @is_fading_out { return }
  share = 1.0 - (-seconds / 0.05).exp()
  @now.listener.heading += (@cue.listener.heading - @now.listener.heading) * share
  @eased_position = @eased_position.part_way(@cue.listener.position, share)
  @now.listener.position = @now.listener.position.part_way(@eased_position, share)
  @storm += (@cue.storm - @storm) * share
}

// Leaves an ordinary sample alone, and rounds off one that's loud.
fn limit(sample: F64) -> F64 {
  // Whatever goes wrong before this, the headphones never get a sample that's out of range.
  claim -1.0 <= result <= 1.0
  claim if -0.5 <= sample <= 0.5 { result == sample }

  if sample.is_nan() { return 0.0 }
  if sample > 0.5 { return 1.0 - 0.25 / min(sample, 100.0) }
  if sample < -0.5 { return -1.0 - 0.25 / max(sample, -100.0) }
  sample
}
