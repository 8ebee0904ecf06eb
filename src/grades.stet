// How hard a cut is to picture.
import ./planes { Tilt }

pub type Grade = easy | medium | hard

// Returns the degrees from level or from upright, whichever is nearer.
pub fn slant(tilt: Tilt) -> Int { min(tilt, 90 - tilt) }

pub fn Grade.of(tilt: Tilt) -> Grade {
  claim (result == :easy) == (tilt == 0 or tilt == 90)
  claim (result == :hard) == (30 <= tilt <= 60)

  match slant(tilt) {
    0 => :easy
    1..=29 => :medium
    else => :hard
  }
}

// Tipping a sheet farther from level or from upright never makes its question easier.
pub proof fn more_slant_is_never_easier(from: Tilt, to: Tilt) {
  require from <= to <= 45 or from >= to >= 45

  claim Int(Grade.of(from)) <= Int(Grade.of(to))
}

// A slant under 15 degrees would pass for none, and one just under 30 for a hard one.
pub spec fn is_plainly_graded(tilt: Tilt) -> Bool { tilt is 0 | 15..=25 | 30..=60 | 65..=75 | 90 }

// The tilts that quizzes use.
pub fn Grade.tilts(self) -> List<Tilt> {
  claim not result.is_empty()
  claim every tilt in result { Grade.of(tilt) == self and is_plainly_graded(tilt) }

  match self {
    :easy => [0, 90]
    :medium => [15, 20, 25, 65, 70, 75]
    :hard => [30, 35, 40, 45, 50, 55, 60]
  }
}

expect [Grade.of(0), Grade.of(1), Grade.of(45), Grade.of(61)] == [:easy, :medium, :hard, :medium]
