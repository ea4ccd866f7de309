// The pencil marks that she makes on the map, where she thinks she is.
import ./sketch { from_map }
import ./vector { Vector }

// Until she has walked this many meters from her last guess, another mark is a change of mind.
const second_thoughts = 5.0

// The mark is on the map. As she made it, she had walked so many meters, and stood at the truth.
pub data Guess { mark: Vector, walked: F64, truth: Vector }

// The place that the mark stands for. She isn't blamed for the map's own errors.
pub fn Guess.place(self) -> Vector { from_map(@mark) }

pub fn Guess.error(self) -> F64 { @place().distance_to(@truth) }

// If this went by the truth, a mark that vanished would tell her that she had walked in a circle.
pub fn add_guess(edit guesses: List<Guess>, guess: Guess) {
  spec count = (old guesses).size
  spec replaces = count > 0 and guess.walked - (old guesses)[count - 1].walked < 5.0
  claim identical(guesses, (old guesses)[..if replaces { count - 1 } else { count }] + [guess])

  if guesses.last() is some(last) and guess.walked - last.walked < second_thoughts {
    _ = guesses.pop()
  }

  guesses.push(guess)
}
