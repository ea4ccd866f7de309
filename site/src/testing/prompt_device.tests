// A sound device for page tests, which is never behind the test's simulated time.
import browser
import ../headphones { Device }

pub data PromptDevice {}

pub PromptDevice is Device {
  fn is_short_of(self, _context: AudioContext, _time: F64) -> Bool { false }
}
