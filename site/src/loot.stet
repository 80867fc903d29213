// What each theft has gained: in the list of thefts, and as a piece of the string.
import ./game { Game }
import ./rules
import ./wool { Wool }

// A theft as the player sees it listed.
pub data Loot { key stripe: Int, name: Text, wool: Wool, gain: Int }

pub fn list(game: Game) -> List<Loot> {
  claim result.size == game.thefts.size
  claim every turn, listed in result {
    listed.stripe == game.thefts[turn]
      and game.yard.stripes.get(listed.stripe) is some(details)
      and listed.name == "{details.garment}, {details.part}"
      and listed.wool == details.wool
  }

  claim every turn, listed in result { listed.gain == gain_at(game, turn) }

  prove every turn, stripe in game.thefts {
    gain_at(game, turn) == game.yard.knitting.stitches.count(it => it.stripe == stripe)
  } by {
    rules.a_theft_gains_its_whole_stripe(game.yard, game.thefts, turn)
  }

  game.thefts.map(stripe => Loot {
    stripe,
    name: game.yard.stripes[stripe].name(),
    wool: game.yard.stripes[stripe].wool,
    gain: game.yard.knitting.stitches.count(it => it.stripe == stripe),
  })
}

pub spec fn gain_at(game: Game, turn: Int) -> Int {
  require 0 <= turn < game.thefts.size

  rules.reach_after(game.yard, game.thefts[..turn + 1])
    - rules.reach_after(game.yard, game.thefts[..turn])
}

// One stretch of the string, which begins `start` lengths from the hand.
pub data Piece { start: Int, lengths: Int, wool: Wool }

// The first `reach` lengths of the string, which is less than all of it while wool is running out.
pub fn pieces(game: Game, reach: Int) -> List<Piece> {
  claim result.size == game.thefts.size + 1
  claim result[0] == Piece { start: 0, lengths: game.yard.string, wool: :twine }
  claim every turn in 0..game.thefts.size { is_gained_at(game, turn, reach, result[turn + 1]) }

  var found: List<Piece> = [Piece { start: 0, lengths: game.yard.string, wool: :twine }]
  var start: Int = game.yard.string
  for turn, stolen in list(game) {
    invariant start == rules.reach_after(game.yard, game.thefts[..turn])
    invariant found.size == turn + 1
    invariant every earlier in 0..turn { is_gained_at(game, earlier, reach, found[earlier + 1]) }

    found.push(Piece { start, lengths: min(stolen.gain, reach - start), wool: stolen.wool })
    start += stolen.gain
  }

  found
}

// The piece has a theft's color, and runs from the reach before that theft to the reach after it.
pub spec fn is_gained_at(game: Game, turn: Int, reach: Int, piece: Piece) -> Bool {
  require 0 <= turn < game.thefts.size

  game.yard.stripes.get(game.thefts[turn])?.wool == piece.wool
    and piece.start == rules.reach_after(game.yard, game.thefts[..turn])
    and piece.start + piece.lengths
      == min(rules.reach_after(game.yard, game.thefts[..turn + 1]), reach)
}
