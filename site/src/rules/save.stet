// Reads a saved game, and refuses one that no season could have made.
import json
import ./game { Game }

// The cash and the count of pans have no limit in the rules, but a move has to be able to add to
// them. It would take millions of years of play to reach this.
const largest_saved_count = 1_000_000_000_000

// Reading a Game tests it against all of the claims on its types.
pub fn read_save(text: Str) -> Game? {
  game = try json.try_decode<Game>(text)
  if max(game.cash, game.band.pans_made) <= largest_saved_count { game } else { none }
}
