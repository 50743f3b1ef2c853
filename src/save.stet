// What's kept between sittings, and its bytes. This module knows nothing about files.
import bytes { Bytes }
import crc
import ./game { Game }

// `earlier_best` is the highest score that has been left behind, by a new game or by a retry.
pub data Save { game: Game, earlier_best: Size = 0 }

pub Save is Bytes { is_saved = true }

pub fn Save.best(self) -> Size {
  claim result >= @earlier_best and result >= @game.score()

  max(@earlier_best, @game.score())
}

// The save holds a game with this seed, and another was asked for.
pub data OtherSeed { seed: u64 }

// Returns the game that a sitting begins with. A new one gets `any_seed` if no seed was asked for.
pub fn opening(take found: Save?, wants_new: Bool, seed: u64?, any_seed: u64) -> Save {
  // Only `wants_new` replaces a game, and the best score is kept either way.
  claim if succeeds and old found is some(before) {
    result.best() == before.best() and (wants_new or identical(result, before))
  }

  claim if succeeds and (wants_new or old found is none) {
    result.game.round.phase is :practice and result.game.score() == 0
  }

  // A seed that's asked for is the one that's played, and only another seed is refused.
  claim if succeeds and seed is some(wanted) { result.game.seed == wanted }
  claim fails
    == (not wants_new
      and old found is some(before)
      and seed is some(wanted)
      and wanted != before.game.seed)

  kept = take found else return Save { game: Game.new(seed else any_seed) }
  if wants_new {
    return Save { game: Game.new(seed else any_seed), earlier_best: kept.best() }
  }

  if seed is some(asked) and asked != kept.game.seed { fail OtherSeed { seed: kept.game.seed } }
  kept
}

// A save's bytes are this heading, a checksum of the rest, and then the Save.
pub const heading = "Curved Space Maze save\n"

pub table Damage | reason: LogLine {
  empty          | "it's empty"
  not_a_save     | "it isn't a saved game"
  altered        | "it has been cut short or altered"
  unknown_game   | "this version can't read the game in it"
}

pub fn Save.to_bytes(self) -> List<u8> {
  body = bytes.encode(self)
  concat([heading, crc.crc64(0, body).le_bytes(), body])
}

pub fn Save.from_bytes(contents: [u8]) -> Save fails Damage {
  if contents.is_empty() { fail Damage.empty }
  rest = contents.strip_prefix(heading) else fail Damage.not_a_save
  checksum = rest.le64(0) else fail Damage.altered
  body = rest[8..]
  if crc.crc64(0, body) != checksum { fail Damage.altered }
  bytes.try_decode<Save>(body) else fail Damage.unknown_game
}
