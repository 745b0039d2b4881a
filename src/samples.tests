// The game's own levels and parties, with their solutions and scores.
import ./level { Level }
import ./parties
import ./scores { Score }
import ./typing { keys_bytes }

pub const all_parties = parties.all()

// Parties are numbered from 1.
pub fn nth_party(number: Int) -> Level { all_parties[number - 1] }

// What a terminal sends for the solution.
pub fn solution_of(solved: Level) -> Text { keys_bytes(solved.solution) }

// The score for solving it in par, or else in this many keys.
pub fn score_for(solved: Level, keys: Size? = none) -> Score {
  Score { level: scores.id_of(solved), keys: keys else solved.par() }
}
