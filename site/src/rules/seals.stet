// The three awards for a game that's played well.
import ./game { Game, Source, played }
import ./level { Level }

pub table Seal | title: Str {
  thrift       | "Thrift"
  insight      | "Insight"
  tact         | "Tact"
}

// How many nominations a clue counts as.
pub const clue_price = 5

// What the inquiry counts against par.
pub fn inquiry_cost(game: Game) -> Int {
  claim result == game.minutes.size + 5 * game.clues.size

  game.minutes.size + clue_price * game.clues.size
}

// Gives "3 nominations, par 18", or "3 nominations and 2 clues make 13, par 18".
pub fn reckoning(game: Game, level: Level) -> Text {
  var sum = game.minutes.size.with_noun("nomination", "nominations")
  if not game.clues.is_empty() {
    clues = game.clues.size.with_noun("clue", "clues")
    sum.add(" and {clues} make {inquiry_cost(game).with_commas()}")
  }

  "{sum}, par {level.par}"
}

// The seals that haven't been lost yet. They're won when the game is finished.
pub fn seals_kept(game: Game, level: Level) -> List<Seal> {
  spec is_in_play = not game.has_given_up
  claim result.has(:thrift) == (is_in_play and game.minutes.size + 5 * game.clues.size <= level.par)
  claim result.has(:insight) == (is_in_play and game.rejections.size == 0 and game.clues.size == 0)
  claim result.has(:tact) == (is_in_play and game.gala_expulsions == 0 and game.early_closings == 0)
  claim result.all_distinct(seal => seal)

  if game.has_given_up { return [] }
  Seal.all.filter(seal => match seal {
    :thrift => inquiry_cost(game) <= level.par
    :insight => game.rejections.is_empty() and game.clues.is_empty()
    :tact => game.gala_expulsions == 0 and game.early_closings == 0
  })
}

pub proof fn setting_the_room_is_free(game: Game, source: Source, level: Level) {
  spec after = played(game, :set_room(source))
  claim inquiry_cost(after) == inquiry_cost(game)
  claim every seal: Seal {
    seals_kept(after, level).has(seal) == seals_kept(game, level).has(seal)
  }
}
