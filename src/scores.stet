// The best score for each level, and the form in which scores are saved.
import crc
import json { Json }
import ./level { Level }

// What a score belongs to. The habits go by name, so a score for one that only a later version has
// can still be read and kept.
pub data LevelId is Json { invitation: Text, habits: List<Text> }

pub fn id_of(level: Level) -> LevelId {
  LevelId {
    invitation: level.design.invitation,
    habits: level.design.habits.map(habit => "{habit.name}"),
  }
}

// Two levels share a score just when they have the same invitation and the same habits in order.
pub proof fn ids_tell_levels_apart(a: Level, b: Level) {
  claim (id_of(a) == id_of(b))
    == (a.design.invitation == b.design.invitation and a.design.habits == b.design.habits)
}

pub data Score is Json { level: LevelId, keys: Size }

// Each of `wanted` is in `kept`, or has been bettered there.
pub spec fn keeps(kept: [Score], wanted: [Score]) -> Bool {
  every score in wanted {
    any other in kept { other.level == score.level and other.keys <= score.keys }
  }
}

pub fn best_for(scores: [Score], level: LevelId) -> Size? {
  claim if result is some(keys) { scores.has(Score { level, keys }) }
  claim every score in scores {
    if score.level == level { result is some(keys) and keys <= score.keys }
  }

  scores.filter(score => score.level == level).min_by(score => score.keys)?.keys
}

// Adds a score in place of its level's earlier one, unless that's as good.
pub fn add(edit scores: List<Score>, earned: Score) {
  claim keeps(scores, old scores) and keeps(scores, [earned])
  claim every score in scores { score == earned or (old scores).has(score) }

  if best_for(scores, earned.level) is some(keys) and keys <= earned.keys { return }
  scores.retain(score => score.level != earned.level)
  scores.push(earned)
}

// Without the checksum, a damaged digit would pass for a score, perhaps one that can't be bettered.
data Saved { scores: List<Score>, checksum: u32 }

Saved is Json { is_saved = true }

fn checksum_of(scores: List<Score>) -> u32 { crc.crc32(0, json.encode(scores)) }

pub fn encode(scores: List<Score>) -> List<u8> {
  claim decode(result) == scores

  json.encode(Saved { scores, checksum: checksum_of(scores) }).into_bytes()
}

// Returns none if the contents are damaged.
pub fn decode(contents: [u8]) -> List<Score>? {
  saved = json.decode_saved<Saved>(contents) catch _ { return none }
  if saved.checksum == checksum_of(saved.scores) { saved.scores } else { none }
}
