import ./alignment { Place }
import ./editing
import ./samples { english, french }

const names: (Text, Text) = ("en.txt", "fr.txt")

test "texts that are in step have an empty list" {
  expect report(Alignment.of(english, french), names)
    == "Outstanding passages in en.txt and fr.txt: 0\n"
}

test "the list says where each passage is, and what happened to it" {
  var paired = Alignment.of(english, "\n{french}")
  editing.write(edit paired, Place { at: 1, side: :left }, "No catch is\nallowed.")
  editing.delete(edit paired, Place { at: 4, side: :right })
  paired.set_pin(4, true)
  _ = editing.add(edit paired, Place { at: 5, side: :right }, :paragraph, "Fait à Genève.")
  expect report(paired, names) == """
    Outstanding passages in en.txt and fr.txt: 3

    1. To review, in Article 1
      en.txt:3
        Changed: No catch is allowed.
        Was:     The catch is limited to 1,500 tonnes.
      fr.txt:4
        Review:  Les captures sont limitées à 1 500 tonnes.

    2. To review, in Article 2
      en.txt:8
        Review:  A Party may withdraw after 90 days.
      fr.txt:6
        Deleted: Une Partie peut se retirer après 90 jours.

    3. To review, in Article 2
      en.txt:8
        (nothing)
      fr.txt:10
        Added:   Fait à Genève.

    """
}

test "a sentence with no partner is listed until it's pinned" {
  var paired = Alignment.of("Alone.", "")
  expect report(paired, names).contains("1. No partner\n  en.txt:1\n    Text:    Alone.\n")
  paired.set_pin(0, true)
  expect positions(paired) == []
}
