// The letters that the quilt is woven with. Each follows from the seed and from the way to its
// patch, so every patch of the endless quilt has one, and none has to be stored.
//
// Random letters would seldom spell anything, so whole words are woven outward from the origin. At
// each patch, the word goes on through one side, and new words branch off through the others.
import ./tiling { Patch, Side }
import ./vocabulary { Letter, prefix_of, words }

// A prefix with fewer words than this would put the same word on several sides.
const fewest_choices = 12

// A patch bears letter `at` of word number `word`. Its `noise` settles what's left to chance there.
data Strand { word: Int, at: Int, noise: u32 }

// This is the finalizer of MurmurHash3.
fn stir(noise: u32, side: Side) -> u32 {
  var bits = noise +% (0x9e3779b9 *% u32(side + 1))
  bits = (bits ^ (bits >> 16)) *% 0x85ebca6b
  bits = (bits ^ (bits >> 13)) *% 0xc2b2ae35
  bits ^ (bits >> 16)
}

fn Strand.through(self, side: Side) -> Strand {
  noise = stir(@noise, side)
  if side == 1 + @noise % 3 and @at + 1 < words[@word].size {
    return Strand { word: @word, at: @at + 1, noise }
  }

  // The new word begins with the last two letters, or failing that, with the last one.
  spelled = words[@word].bytes[..=@at]
  for shared in reverse 1..=min(2, spelled.size) {
    prefix = prefix_of(spelled[spelled.size - shared..]) else continue
    choices = prefix.to - prefix.from
    if choices < fewest_choices { continue }

    // The sides' choices are evenly spaced, so that they seldom get the same letter.
    choice = ((@noise >> 8) + side * choices / 4) % choices
    return Strand { word: prefix.from + choice, at: shared, noise }
  }

  Strand(noise)
}

fn Strand.new(noise: u32) -> Strand { Strand { word: (noise >> 8) % words.size, at: 0, noise } }

pub fn woven_letter(seed: u32, patch: Patch) -> Letter {
  var strand = Strand(stir(seed, 0))
  for side in patch.way() { strand = strand.through(side) }
  words[strand.word][strand.at]
}

// A number that looks random, and is always the same for one patch.
pub fn noise_at(patch: Patch) -> u32 {
  var noise: u32 = 1
  for side in patch.way() { noise = stir(noise, side) }
  noise
}
