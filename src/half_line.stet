// Guesses whether a line that has no ending yet begins an entry. That's asked in every round, and a
// progress meter is a half line of any length, so the answer is kept until the next read.
import ./dating { Dater, Role }
import ./tail { Tail }

// What a half line seemed to be, when it ended at this position in its file.
data Guess { position: Int, size: Size, role: Role }

pub type HalfLine { guess: Guess? = none }

pub fn HalfLine.new() -> HalfLine { HalfLine {} }

pub fn HalfLine.role_in(edit self, tail: Tail, dater: Dater) -> Role {
  position = tail.bookmark.position
  half = tail.unfinished_line()
  if @guess is some(guess) and guess.position == position and guess.size == half.size {
    return guess.role
  }

  var trial = copy dater
  role = trial.role_of(half, Clock.now())
  @guess = Guess { position, size: half.size, role }
  role
}

pub fn HalfLine.forget(edit self) { @guess = none }
