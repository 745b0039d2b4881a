import system { FakeDisk }
import ./levels
import ./scores { LevelId }

with Fs, Disk, FileInfo, FileControl = FakeDisk.new()

const name = "state/gremlin/scores.json"

fn score_file() -> ScoreFile { ScoreFile { folder: "state/gremlin" } }

fn score(number: Int, keys: Size) -> Score {
  Score { level: scores.id_of(levels.all[number - 1]), keys }
}

test "the first save makes the folder, and later ones keep each level's best" {
  file = score_file()
  expect file.load().is_empty()
  file.save([score(1, 19)])
  file.save([score(1, 17), score(3, 14)])
  file.save([score(1, 19)])
  expect file.load() == [score(1, 17), score(3, 14)] and Fs.files.keys() == [name]
}

test "a score for a level and a habit that this version doesn't have is kept" {
  later = Score { level: LevelId { invitation: "RSVP", habits: ["juggler"] }, keys: 5 }
  file = score_file()
  file.save([later])
  file.save([score(1, 17)])
  expect file.load() == [later, score(1, 17)]
}

test "a damaged file is left exactly as it is" {
  contents = each("junk", "", `{"scores":[]}`, `{"scores":[],"checksum":1}`)
  Fs.write_file(name, contents)
  expect score_file().load() fails Damaged {}
  expect score_file().save([score(1, 17)]) fails Damaged {}
  expect Fs.files.get(name) == contents.bytes
}

test "anything but a file in its place is damage" {
  io.make_folders(name)
  expect score_file().load() fails Damaged {}
}

test "a file that can't be read isn't taken for a missing one" {
  file = score_file()
  file.save([score(1, 17)])
  Fs.denied = [name]
  expect file.load() fails io.Error { reason: :denied, .. }
  expect file.save([score(3, 14)]) fails io.Error { reason: :denied, .. }
  Fs.denied = []
  expect file.load() == [score(1, 17)]
}

test "a power cut at any point of a save leaves the old scores or the new ones" {
  file = score_file()
  file.save([score(1, 19), score(3, 14)])
  Disk.power_loss_after = each(0..14)
  is_saved = {
    file.save([score(1, 17)])
    true
  } catch _ {
    false
  }

  Disk.restart(each(0..10))
  kept = file.load()
  expect kept == [score(3, 14), score(1, 17)]
    or (not is_saved and kept == [score(1, 19), score(3, 14)])
}
