// Texts and helpers that several files of tests share.
import ../alignment { Alignment, Place }
import ../outside
import ../outstanding
import ../pairing { Side }

pub const english = """
  Article 1

  The catch is limited to 1,500 tonnes. The Parties shall meet every year, and they shall publish a record of each meeting.

  Article 2

  A Party may withdraw after 90 days. Its debts remain.

  """

pub const french = """
  Article premier

  Les captures sont limitées à 1 500 tonnes. Les Parties se réunissent chaque année. Elles publient un compte rendu de chaque réunion.

  Article 2

  Une Partie peut se retirer après 90 jours. Ses dettes subsistent.

  """

pub const twelve_months = "Reports are public. Notice is 12 months."
pub const eighteen_months = "Les rapports sont publics. Le préavis est de 18 mois."

pub const public_reports = "Reports are public. Fees are due in March."
pub const rapports_publics = "Les rapports sont publics. Les droits sont dus en mars."

pub const in_words = "Notice is twelve months."
pub const in_digits = "Le préavis est de 12 mois."

// How many sentences each pairing has on each side, joined by = if it's pinned.
pub fn outline(paired: Alignment) -> Text {
  paired.pairings
    .map(pair => {
      link = if pair.is_pinned { "=" } else { "-" }
      "{pair.left.size}{link}{pair.right.size}"
    })
    .join(" ")
}

pub fn texts(paired: Alignment) -> (Text, Text) { (paired.text(:left), paired.text(:right)) }

pub fn mark_count(paired: Alignment) -> Int {
  paired.pairings.sum(pair => (pair.left + pair.right).count(sentence => sentence.is_marked))
}

// Says whether each sentence is marked, and what it said before any change, pairing by pairing.
pub fn review_states(paired: Alignment) -> List<List<(Bool, Text?)>> {
  paired.pairings.map(pair => (pair.left + pair.right).map(s => (s.is_marked, s.agreed)))
}

// Makes each line break of the text a CR LF, if it's to have those.
pub fn with_crlf(text: Str, has_crlf: Bool) -> Text {
  text.replace("\n", if has_crlf { "\r\n" } else { "\n" })
}

// Scraps that make awkward texts: labels, wrapped lines, unusual spacing and stops with no space.
pub table Scrap | text: Str {
  sentence      | "It ends. "
  other         | "Take 5. "
  unfinished    | "and so"
  heading       | "Article 1\n"
  label         | "(a)\t"
  paragraph     | "\n\n"
  line          | "\r\n"
  tab           | "\t"
  no_break      | "\u{a0}"
  wide          | "\u{3000}"
  order_mark    | "\u{feff}"
  chinese       | "完。"
  closer        | "»"
}

pub type Scraps = List<Scrap> where it.size <= 8

pub fn text_from(scraps: [Scrap]) -> Text { scraps.map(scrap => Text(scrap.text)).join("") }

pub fn left(at: Size) -> Place { Place { at, side: :left } }

pub fn right(at: Size, index: Size = 0) -> Place { Place { at, side: :right, index } }

// Any place that the cursor can be in, unless there are no pairings.
pub fn some_place(paired: Alignment, side: Side, choice: u8) -> Place? {
  var places = List<Place>()
  for at, pair in paired.pairings {
    for index in 0..max(pair.on(side).size, 1) { places.push(Place { at, side, index }) }
  }

  places.get(Int(choice) % max(places.size, 1))
}

// The pairings, and the outstanding ones, once a text that's paired with itself has been revised.
pub fn outcome(text: Str, revised: Str) -> Text {
  var paired = Alignment.of(text, text)
  _ = outside.catch_up(edit paired, :left, revised)
  "{outline(paired)}:{outstanding.positions(paired).map(at => " {at}").join("")}"
}
