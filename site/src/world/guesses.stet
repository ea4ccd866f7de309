// The pencil marks that she makes on the map, where she thinks she is.
import ./sketch { from_map }
import ./vector { Vector }

// Within this many meters of where she last guessed, another mark is a change of mind.
const same_spot = 5.0

// The mark is on the map, and the truth is where she stood as she made it.
pub data Guess { mark: Vector, truth: Vector }

// The place that the mark stands for. She isn't blamed for the map's own errors.
pub fn Guess.place(self) -> Vector { from_map(@mark) }

pub fn Guess.error(self) -> F64 { @place().distance_to(@truth) }

pub fn add_guess(edit guesses: List<Guess>, guess: Guess) {
  if guesses.last() is some(last) and last.truth.distance_to(guess.truth) < same_spot {
    _ = guesses.pop()
  }

  guesses.push(guess)
}
