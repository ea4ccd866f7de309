// Each sound by itself, so that she can learn it before she sets out.
import ../world/hearing { Motion, Source }
import ../world/road { Road }
import ../world/sleigh { Sleigh }
import ../world/vector { at }
import ../world/voice { Voice }
import ./mixer { Scene }

pub const voices: List<Voice> = [:church_bell, :chapel_bell, :school_bell, :mill, :sleigh, :fiddle]

// The start is on the scene's clock.
pub data Lesson { scene: Scene, start: F64, length: Duration }

pub fn Lesson.new(voice: Voice) -> Lesson {
  scene = Scene { sources: [Source { voice, motion: staging(voice) }] }
  bell = voice.bell else return Lesson { scene, start: 0.0, length: 9600ms }
  length = Duration.from_ms((bell.strokes + 2) * bell.gap_ms)
  Lesson { scene, start: F64(bell.first_ms) / 1000.0, length }
}

// The sleigh passes from left to right, which shows whether the headphones are the right way round.
fn staging(voice: Voice) -> Motion {
  if voice != :sleigh { return :fixed(at(0.0, 0.15 * voice.reach)) }
  :driven(Sleigh(Road.through([at(-500.0, 6.0), at(500.0, 6.0)]), 12.0, 0.225))
}
