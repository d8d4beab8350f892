// How the game keeps its promise that every turn offers a word.
import random { Rng }
import ./quilt { Move, Quilt, is_trail }
import ./relight { relight, spare_words }
import ./routes { route }
import ./tiling { Patch }
import ./vocabulary { shortest }

// A move that's sure to be on offer, and what it takes to lay another: the patches that the needle
// last left, from the nearest one back, and the numbers that choose their letters.
pub data Promise { move: Move, spent: List<Patch>, rng: Rng }

// The needle has left `spent` behind, so they're relit with a word that heads for the next player's
// `sign` if it can.
pub fn Promise.renew(
  edit self,
  edit quilt: Quilt,
  needle: Patch,
  take spent: List<Patch>,
  sign: Patch,
  used: [Text],
) {
  proved require if is_trail(needle, spent) returns answer { answer }
  proved require spent.size >= shortest and used.size < spare_words.size
  claim quilt.allows(needle, @move) and not used.has(@move.word)
  claim @spent == spent and quilt.differs_only_at(old quilt, spent)

  @spent = spent
  @move = relight(edit quilt, needle, @spent, route(needle, sign), edit @rng)
  @avoid_used_words(edit quilt, needle, sign, used)
}

// Promises a move whose word isn't `used`. If the quilt has none, neither the one that was promised
// nor any other, the spent patches are relit again.
pub fn Promise.avoid_used_words(
  edit self,
  edit quilt: Quilt,
  needle: Patch,
  sign: Patch,
  used: [Text],
) {
  proved require if is_trail(needle, @spent) returns answer { answer }
  proved require @spent.size >= shortest and used.size < spare_words.size
  proved require quilt.allows(needle, @move)
  claim quilt.allows(needle, @move) and not used.has(@move.word)
  claim @spent == old @spent and quilt.differs_only_at(old quilt, @spent)

  // No letter changes while there's another word to sew.
  claim every move: Move {
    if (old quilt).allows(needle, move) and not used.has(move.word) { identical(quilt, old quilt) }
  }

  if not used.has(@move.word) { return }
  @move = quilt.moves(needle).first_where(move => not used.has(move.word))
    else relight(edit quilt, needle, @spent, route(needle, sign), edit @rng, barred: used)
}
