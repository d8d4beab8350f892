// Why the search finds just the moves that the quilt allows. A `trail` here begins with the
// needle's own patch.
part of quilt

spec fn Quilt.is_traced(self, trail: [Patch], letters: [Letter]) -> Bool {
  trail.size == letters.size + 1
    and (every later in 0..trail.size {
      every earlier in 0..later { trail[earlier] != trail[later] }
    })
    and (every i in 1..trail.size { trail[i - 1].adjoins(trail[i]) })
    and every i in 1..trail.size {
      @letter(trail[i]) returns _ and @letter(trail[i]) == letters[i - 1]
    }
}

// Whether this is an allowed move that begins along `trail`, and goes further.
spec fn Quilt.goes_on_from(self, trail: [Patch], move: Move) -> Bool {
  1 <= trail.size <= move.path.size
    and move.path[..trail.size - 1] == trail[1..]
    and @allows(trail[0], move)
}

// Whether the move's next patch passes each of the search's tests.
spec fn Quilt.takes_a_step(self, trail: [Patch], letters: [Letter], move: Move) -> Bool {
  require trail.size == letters.size + 1, letters.size < move.path.size

  next = move.path[letters.size]
  trail[letters.size].adjoins(next)
    and not trail.has(next)
    and (letters + [@letter(next)]).is_prefix_of(move.word.bytes)
}

proof fn next_step(quilt: Quilt, trail: [Patch], letters: [Letter], move: Move) {
  require quilt.is_traced(trail, letters), quilt.goes_on_from(trail, move)
  claim quilt.takes_a_step(trail, letters, move)
}

proof fn tracing_goes_on(
  quilt: Quilt,
  trail: [Patch],
  letters: [Letter],
  next: Patch,
  longer: [Patch],
) {
  require quilt.is_traced(trail, letters), longer == trail + [next]
  require trail[letters.size].adjoins(next), not trail.has(next), quilt.letter(next) returns _
  claim quilt.is_traced(longer, letters + [quilt.letter(next)])
}

proof fn traced_word_is_allowed(quilt: Quilt, trail: [Patch], move: Move) {
  require quilt.is_traced(trail, move.word.bytes), is_word(move.word), move.path == trail[1..]
  claim quilt.allows(trail[0], move)
}
