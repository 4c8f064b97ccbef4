// Texts and helpers that several files of tests share.
import ./alignment { Alignment }

pub const english = """
  Article 1

  The catch is limited to 1,500 tonnes. The Parties shall meet every year, and they shall publish a record of each meeting.

  Article 2

  A Party may withdraw after 90 days. Its debts remain.

  """

pub const french = """
  Article premier

  Les captures sont limitées à 1 500 tonnes. Les Parties se réunissent chaque année. Elles publient un compte rendu de chaque réunion.

  Article 2

  Une Partie peut se retirer après 90 jours. Ses dettes subsistent.

  """

// How many sentences each pairing has on each side, joined by = if it's pinned.
pub fn outline(paired: Alignment) -> Text {
  paired.pairings
    .map(pair => {
      link = if pair.is_pinned { "=" } else { "-" }
      "{pair.left.size}{link}{pair.right.size}"
    })
    .join(" ")
}
