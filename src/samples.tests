// Texts and helpers that several files of tests share.
import ./alignment { Alignment, Place }
import ./app { App, Draft }
import ./navigation
import ./outstanding
import ./pairing { Side }
import ./saved

pub const english = """
  Article 1

  The catch is limited to 1,500 tonnes. The Parties shall meet every year, and they shall publish a record of each meeting.

  Article 2

  A Party may withdraw after 90 days. Its debts remain.

  """

pub const french = """
  Article premier

  Les captures sont limitées à 1 500 tonnes. Les Parties se réunissent chaque année. Elles publient un compte rendu de chaque réunion.

  Article 2

  Une Partie peut se retirer après 90 jours. Ses dettes subsistent.

  """

pub const twelve_months = "Reports are public. Notice is 12 months."
pub const eighteen_months = "Les rapports sont publics. Le préavis est de 18 mois."

pub const public_reports = "Reports are public. Fees are due in March."
pub const rapports_publics = "Les rapports sont publics. Les droits sont dus en mars."

pub const in_words = "Notice is twelve months."
pub const in_digits = "Le préavis est de 12 mois."

// How many sentences each pairing has on each side, joined by = if it's pinned.
pub fn outline(paired: Alignment) -> Text {
  paired.pairings
    .map(pair => {
      link = if pair.is_pinned { "=" } else { "-" }
      "{pair.left.size}{link}{pair.right.size}"
    })
    .join(" ")
}

// Scraps that make awkward texts: labels, wrapped lines, unusual spacing and stops with no space.
pub table Scrap | text: Str {
  sentence      | "It ends. "
  other         | "Take 5. "
  unfinished    | "and so"
  heading       | "Article 1\n"
  label         | "(a)\t"
  paragraph     | "\n\n"
  line          | "\r\n"
  tab           | "\t"
  no_break      | "\u{a0}"
  wide          | "\u{3000}"
  order_mark    | "\u{feff}"
  chinese       | "完。"
  closer        | "»"
}

pub type Scraps = List<Scrap> where it.size <= 8

pub fn text_from(scraps: [Scrap]) -> Text { scraps.map(scrap => Text(scrap.text)).join("") }

// Any place that the cursor can be in, unless there are no pairings.
pub fn some_place(paired: Alignment, side: Side, choice: u8) -> Place? {
  var places = List<Place>()
  for at, pair in paired.pairings {
    for index in 0..max(pair.on(side).size, 1) { places.push(Place { at, side, index }) }
  }

  places.get(Int(choice) % max(places.size, 1))
}

// A reviser at work on the left text. Its sentences are numbered from 0, counting deleted ones.
pub data Reviser { app: App }

pub fn Reviser.of(left: Str, right: Str) -> Reviser {
  Reviser { app: App.new(Alignment.of(left, right), ("en.txt", "fr.txt")) }
}

pub fn Reviser.text(self) -> Text { @app.paired().text(:left) }

pub fn Reviser.outstanding(self) -> List<Size> { outstanding.positions(@app.paired()) }

// Saves and quits, and opens the texts again once another program has left this in the left one.
pub fn Reviser.reopen_with(edit self, left: Str) {
  resumed = saved.resume(saved.encode(@app.paired()), left, @app.paired().text(:right))
  @app = App.new(resumed.paired, @app.file_names)
}

pub fn Reviser.reopen(edit self) { @reopen_with(@text()) }

pub fn Reviser.go_to(edit self, number: Size) {
  @app.go_to(navigation.place_of(@app.paired(), :left, number))
}

pub fn Reviser.delete(edit self, number: Size) {
  @go_to(number)
  @app.delete()
}

pub fn Reviser.put_back(edit self, number: Size) {
  @go_to(number)
  @app.put_back()
}

pub fn Reviser.write(edit self, number: Size, text: Str) {
  @go_to(number)
  @enter(Draft { text })
}

pub fn Reviser.enter(edit self, draft: Draft) {
  @app.draft = draft
  @app.accept_draft()
}
