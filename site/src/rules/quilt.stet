// The letters on the quilt, and the words that they offer.
import ./tiling { Patch }
import ./vocabulary { Letter, Prefix, is_word, no_letters }
import ./weave { woven_letter }

part quilt_laws

// `relit` has the patches whose letters have been replaced since the quilt was woven.
pub data Quilt { seed: u32, relit: Map<Patch, Letter> = Map() }

// A word, and the patch for each of its letters.
pub data Move { word: Text, path: List<Patch> }

pub fn Move.landing(self) -> Patch { @path[@path.size - 1] }

pub fn Quilt.letter(self, patch: Patch) -> Letter {
  @relit.get(patch) else woven_letter(@seed, patch)
}

pub spec fn Quilt.differs_only_at(self, other: Quilt, changed: [Patch]) -> Bool {
  every patch: Patch { changed.has(patch) or @letter(patch) == other.letter(patch) }
}

// A trail starts beside the needle, and goes through adjoining patches. It uses none of them twice,
// and never the one that the needle is on.
pub fn is_trail(needle: Patch, path: [Patch]) -> Bool {
  not path.is_empty()
    and needle.adjoins(path[0])
    and not path.has(needle)
    and (every i in 1..path.size { path[i - 1].adjoins(path[i]) })
    and are_distinct(path)
}

pub fn are_distinct(path: [Patch]) -> Bool {
  every later in 0..path.size {
    every earlier in 0..later { path[earlier] != path[later] }
  }
}

pub fn Quilt.spells(self, move: Move) -> Bool {
  move.word.size == move.path.size
    and every i in 0..move.path.size { @letter(move.path[i]) == move.word[i] }
}

pub fn Quilt.allows(self, needle: Patch, move: Move) -> Bool {
  is_word(move.word) and is_trail(needle, move.path) and @spells(move)
}

// Every move that the quilt allows.
pub fn Quilt.moves(self, needle: Patch) -> List<Move> {
  claim every move in result { @allows(needle, move) }
  claim every move: Move {
    if @allows(needle, move) { result.has(move) }
  }

  var trail: List<Patch> = [needle], found = List<Move>()
  @search(edit trail, no_letters, proof_only([]), edit found)
  found
}

// Finds the moves that go on from `trail`, which has the needle's patch and then spells `letters`.
fn Quilt.search(
  self,
  edit trail: List<Patch>,
  prefix: Prefix,
  letters: ProofOnly<List<Letter>>,
  edit found: List<Move>,
) {
  spec begun = old trail
  proved require prefix.stands_for(letters) and @is_traced(trail, letters)
  claim trail == begun
  claim every move in old found { found.has(move) }
  claim every move in found { (old found).has(move) or @allows(begun[0], move) }
  claim every move: Move {
    if @goes_on_from(begun, move) { found.has(move) }
  }

  neighbors = trail[trail.size - 1].neighbors()
  for side, patch in neighbors {
    invariant trail == begun
    invariant every move in found { (old found).has(move) or @allows(begun[0], move) }
    invariant every move: Move {
      if @goes_on_from(begun, move) and neighbors[..side].has(move.path[letters.size]) {
        found.has(move)
      }
    }

    // No allowed move is lost at either `continue`.
    prove every move: Move {
      if @goes_on_from(begun, move) { @takes_a_step(begun, letters, move) }
    } by {
      next_step(self, begun, letters, move)
    }

    if trail.has(patch) { continue }
    letter = @letter(patch)
    longer = prefix.then(letter) else continue
    trail.push(patch)
    prove longer.stands_for(letters + [letter])
    proof tracing_goes_on(self, begun, letters, patch, trail)
    if longer.whole_word() is some(word) {
      move = Move { word, path: trail[1..] }
      proof traced_word_is_allowed(self, trail, move)
      found.push(move)
    }

    // A move through this patch either ends here, or is left to the deeper search.
    prove every move: Move {
      if @goes_on_from(begun, move) and move.path[letters.size] == patch {
        found.has(move) or @goes_on_from(trail, move)
      }
    }

    @search(edit trail, longer, proof_only(letters + [letter]), edit found)
    _ = trail.pop()
  }

  // Each move goes on through one of the four neighbors, so none is left.
  prove every move: Move {
    if @goes_on_from(begun, move) { @takes_a_step(begun, letters, move) }
  } by {
    next_step(self, begun, letters, move)
  }
}
