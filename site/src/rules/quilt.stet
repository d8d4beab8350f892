// The letters on the quilt, and the words that they offer.
import ./tiling { Patch }
import ./vocabulary { Letter, Prefix, is_word, no_letters }
import ./weave { woven_letter }

// `relit` has the patches whose letters have been replaced since the quilt was woven.
pub data Quilt { seed: u32, relit: Map<Patch, Letter> = Map() }

// A word, and the patch for each of its letters.
pub data Move { word: Text, path: List<Patch> }

pub fn Move.landing(self) -> Patch { @path[@path.size - 1] }

pub fn Quilt.letter(self, patch: Patch) -> Letter {
  @relit.get(patch) else woven_letter(@seed, patch)
}

pub spec fn Quilt.differs_only_at(self, other: Quilt, changed: [Patch]) -> Bool {
  every patch: Patch { changed.has(patch) or @letter(patch) == other.letter(patch) }
}

// A trail starts beside the needle, and goes through adjoining patches. It uses none of them twice,
// and never the one that the needle is on.
pub fn is_trail(needle: Patch, path: [Patch]) -> Bool {
  not path.is_empty()
    and needle.adjoins(path[0])
    and not path.has(needle)
    and (every i in 1..path.size { path[i - 1].adjoins(path[i]) })
    and are_distinct(path)
}

pub fn are_distinct(path: [Patch]) -> Bool {
  every later in 0..path.size {
    every earlier in 0..later { path[earlier] != path[later] }
  }
}

pub fn Quilt.spells(self, move: Move) -> Bool {
  move.word.size == move.path.size
    and every i in 0..move.path.size { @letter(move.path[i]) == move.word[i] }
}

pub fn Quilt.allows(self, needle: Patch, move: Move) -> Bool {
  is_word(move.word) and is_trail(needle, move.path) and @spells(move)
}

// Every move that the quilt allows.
pub fn Quilt.moves(self, needle: Patch) -> List<Move> {
  var trail: List<Patch> = [needle], found = List<Move>()
  @search(edit trail, no_letters, edit found)
  found
}

// Finds the moves that go on from `trail`, which has the needle's patch and then spells `prefix`.
fn Quilt.search(self, edit trail: List<Patch>, prefix: Prefix, edit found: List<Move>) {
  for patch in trail[trail.size - 1].neighbors() {
    if trail.has(patch) { continue }
    longer = prefix.then(@letter(patch)) else continue
    trail.push(patch)
    if longer.whole_word() is some(word) { found.push(Move { word, path: trail[1..] }) }
    @search(edit trail, longer, edit found)
    _ = trail.pop()
  }
}
