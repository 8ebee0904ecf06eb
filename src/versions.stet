// The versions of a quiz have the same questions, with their choices in different orders.

pub const max_versions = 4

// A version's number, or how many versions a quiz has.
pub type Version = Int where 1 <= it <= max_versions, "must be from 1 to 4"

// Returns how many places to the right a version moves a question's choices. `number` counts
// from 1.
pub fn places_moved(version: Version, number: Int) -> Int {
  require number >= 1
  claim result == if version == 1 { 0 } else { (number + version) % 3 + 1 }

  turns = match version {
    1 => [0, 0, 0]
    2 => [1, 2, 3]
    3 => [2, 3, 1]
    4 => [3, 1, 2]
  }

  turns[(number - 1) % 3]
}
