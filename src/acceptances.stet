// What it means for a change to accept no figures by itself. Only claims use this.
import ./pairing { Pairing }

// Any figures that are accepted afterward are just those, on both sides, of a pairing that was
// accepted before.
pub spec fn accepts_nothing(before: [Frozen<Pairing>], after: [Frozen<Pairing>]) -> Bool {
  opaque
  every pair in after {
    if pair.is_accepted {
      before.any(was => was.is_accepted and was.tally == pair.tally)
    }
  }
}

pub proof fn doing_nothing_accepts_nothing(pairings: [Frozen<Pairing>]) {
  about accepts_nothing(pairings, pairings)
  claim accepts_nothing(pairings, pairings)
}

pub proof fn two_changes_accept_nothing(
  a: [Frozen<Pairing>],
  b: [Frozen<Pairing>],
  c: [Frozen<Pairing>],
) {
  about accepts_nothing(a, b), accepts_nothing(b, c)

  require accepts_nothing(a, b) and accepts_nothing(b, c)

  claim accepts_nothing(a, c)
}
