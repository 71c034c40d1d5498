// The three awards for a game that's played well.
import ./game { Game }
import ./level { Level }

pub table Seal | title: Str {
  thrift       | "Thrift"
  insight      | "Insight"
  tact         | "Tact"
}

// The seals that haven't been lost yet. They're won when the game is finished.
pub fn seals_kept(game: Game, level: Level) -> List<Seal> {
  claim result.has(:thrift) == (game.minutes.size <= level.par)
  claim result.has(:insight) == (game.rejections.size == 0)
  claim result.has(:tact) == (game.gala_expulsions == 0 and game.early_closings == 0)
  claim result.all_distinct(seal => seal)

  Seal.all.filter(seal => match seal {
    :thrift => game.minutes.size <= level.par
    :insight => game.rejections.is_empty()
    :tact => game.gala_expulsions == 0 and game.early_closings == 0
  })
}
