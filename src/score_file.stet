// The file that holds the scores, which any number of games may share.
import io
import settings
import ./scores { Score }

pub type ScoreFile { folder: Path }

// Returns none if the settings name no place for it.
pub fn ScoreFile.locate() -> ScoreFile? {
  chosen = settings.path("XDG_STATE_HOME/gremlin") catch _ { return none }
  usual = settings.path("HOME/.local/state/gremlin") catch _ { none }
  ScoreFile { folder: try (if_absolute(chosen) else if_absolute(usual)) }
}

// A relative path counts as not set, since it would depend on the folder that she starts in.
fn if_absolute(folder: Path?) -> Path? {
  if (try folder).display().starts_with("/") { folder } else { none }
}

pub fn ScoreFile.path(self) -> Path { "{@folder}/scores.json" }

pub data Damaged {}

pub fn ScoreFile.load(self) -> List<Score> {
  claim never uses files except [files.read]

  // If an ordinary file is in the folder's way, nothing can have been saved there.
  found = io.stat(@path()) catch io.Error { reason: :not_folder, .. } { none }
  kind = found?.kind else return []

  // Reading a pipe would wait for ever.
  if kind is not :file { fail Damaged {} }
  scores.decode(io.read(@path())) else fail Damaged {}
}

// How long to wait for another game's save. That one may be suspended, and this screen is frozen
// meanwhile.
const patience = 2s

// Adds these scores to what the file holds now, which may be more than it did at the start.
pub fn ScoreFile.save(self, earned: [Score]) {
  claim never uses files except [io.make_folders, io.update]
  claim if succeeds { io.update returned _ }

  // A signal to stop mustn't cancel a save that's under way.
  as_cleanup(() => {
    io.make_folders(@folder)
    io.update(@path(), wait: patience, contents => merged(contents, earned))
  })
}

// What the file is to hold in place of `contents`, which is none if it's missing.
fn merged(contents: [u8]?, earned: [Score]) -> List<u8> {
  spec before = if contents is some(saved) { scores.decode(saved) } else { List<Score>() }

  // Nothing is saved over a damaged file, and nothing else is refused.
  claim fails == (before is none)

  // No score is lost or made worse, whether or not this version has its level, and none is made up.
  claim if succeeds and scores.decode(result) returns after {
    before is some(was)
      and after is some(now)
      and scores.keeps(now, was)
      and scores.keeps(now, earned)
      and every score in now { was.has(score) or earned.has(score) }
  }

  var kept = if contents is some(saved) {
    scores.decode(saved) else fail Damaged {}
  } else {
    List<Score>()
  }

  spec found = kept
  for at, score in earned {
    invariant scores.keeps(kept, found) and scores.keeps(kept, earned[..at])
    invariant every other in kept { found.has(other) or earned.has(other) }

    scores.add(edit kept, score)
  }

  scores.encode(kept)
}
