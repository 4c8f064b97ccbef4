// The spacing that an edit keeps, from the keys to the saved files.
import tasks
import server/scenarios { read_file, write_file }
import ./machine {
  expect_files, expect_in_list, press, quit, retyping, start_showing, with_sentences, with_texts,
}

const english_clause = "1.\tEach Party shall report within 30 days."
const french_clause = "1.\tChaque Partie fait rapport dans les 30 jours."

test "an edited row keeps its columns, even an empty one" with scenarios {
  french_row = "Cabillaud\tNord\t\t14 500"
  with_sentences("Atlantic cod\tNorth\t\t14 500", french_row, editor => {
    press(editor, retyping("500", "900"), "!  Cabillaud")
    press(editor, "s", "list of 1 outstanding")
    expect_files("Atlantic cod\tNorth\t\t14 900", french_row)
  })
}

test "emptying a row's last column keeps the tabs before it" with scenarios {
  with_sentences("Cod\tNorth\t\t500", "Cabillaud\tNord\t\t500", editor => {
    press(editor, "{retyping("500", "")}s", "list of 1 outstanding")
    expect_files("Cod\tNorth\t\t", "Cabillaud\tNord\t\t500")
  })
}

test "the tab after a paragraph's number lasts through an edit and its undoing" with scenarios {
  with_sentences(english_clause, french_clause, editor => {
    press(editor, "l{retyping("30", "60", " jours.")}s", "list of 1 outstanding")
    expect_files(english_clause, "1.\tChaque Partie fait rapport dans les 60 jours.")
    press(editor, "us", "list of 0 outstanding")
    expect_files(english_clause, french_clause)
  })
}

test "two spaces are still two after a sentence is typed at the end" with scenarios {
  with_sentences("2.  Reports are public.", "2.  Les rapports sont publics.", editor => {
    press(editor, "\r They are free.\rs", "Saved")
    expect_files("2.  Reports are public. They are free.", "2.  Les rapports sont publics.")
  })
}

test "a wrapped sentence keeps its lines, whether or not it's edited" with scenarios {
  wrapped = "1.\tEach Party shall report its catch \n\twithin 30 days."
  with_sentences(wrapped, french_clause, editor => {
    press(editor, "\r\rs", "list of 0 outstanding")
    expect_files(wrapped, french_clause)
    press(editor, "{retyping("30", "60", " days.")}s", "list of 1 outstanding")
    expect_files("1.\tEach Party shall report its catch \n\twithin 60 days.", french_clause)
  })
}

test "a space that's typed in place of a tab is saved, and marks nothing" with scenarios {
  with_sentences(english_clause, french_clause, editor => {
    keys = retyping("\t", " ", "Each Party shall report within 30 days.")
    press(editor, "{keys}s", "list of 0 outstanding")
    expect_files("1. Each Party shall report within 30 days.", french_clause)
  })
}

test "an edit keeps a wide space" with scenarios {
  with_sentences("Article 4\tReports", "第四条\u{3000}报告", editor => {
    press(editor, "l{retyping("", "年度", "报告")}", "!  Article 4")
    press(editor, "s", "Saved")
    expect_files("Article 4\tReports", "第四条\u{3000}年度报告")
  })
}

test "a space that's typed in place of a wide one is saved, and marks nothing" with scenarios {
  with_sentences("Article 4\tReports", "第四条\u{3000}报告", editor => {
    press(editor, "l{retyping("\u{3000}", " ", "报告")}s", "list of 0 outstanding")
    expect_files("Article 4\tReports", "第四条 报告")
  })
}

test "a line break that's typed in place of a tab is saved, and marks nothing" with scenarios {
  with_sentences("Article 4\tReports", "Article 4\tRapports", editor => {
    press(editor, "{retyping("\t", "\n", "Reports")}s", "list of 0 outstanding")
    expect_files("Article 4\nReports", "Article 4\tRapports")
  })
}

test "an edited preamble keeps its three lines" with scenarios {
  left = """
    Considering the role of treaties in the history of international relations,
    Noting that the principle of good faith is universally recognized,
    Have agreed as follows:
    """
  right = """
    Considérant le rôle des traités dans l'histoire des relations internationales,
    Constatant que le principe de la bonne foi est universellement reconnu,
    Sont convenus de ce qui suit :
    """
  with_sentences(left, right, editor => {
    press(editor, "{retyping("follows", "below", ":")}s", "list of 1 outstanding")
    expect_files(left.replace("follows", "below"), right)
  })
}

test "a list of species keeps its lines through an edit and its undoing" with scenarios {
  (left, right) = ("Species covered\ncod\nhake\nsole", "Espèces visées\ncabillaud\nmerlu\nsole")
  with_sentences(left, right, editor => {
    press(editor, "{retyping("hake", "ling", "\nsole")}s", "list of 1 outstanding")
    expect_files("Species covered\ncod\nling\nsole", right)
    press(editor, "us", "list of 0 outstanding")
    expect_files(left, right)
  })
}

test "a wrapped sentence is still one when an edit leaves its line short" with scenarios {
  left = "The Secretariat shall send each report, within 30 days, to all the \r\n  Parties.\r\n"
  right = "Le Secrétariat envoie chaque rapport, dans les 30 jours, à toutes les Parties.\r\n"
  with_texts(() => {
    write_file("en.txt", left)
    write_file("fr.txt", right)
    editor = start_showing("0 outstanding")
    keys = retyping(", within 30 days,", "", " to all the \n  Parties.")
    press(editor, "{keys}s", "list of 1 outstanding")
    expect read_file("en.txt") == left.replace(", within 30 days,", "")
    expect read_file("review/outstanding.txt") is some(list)
      and list.contains("Changed: The Secretariat shall send each report to all the Parties.")
    press(editor, "c", "Confirmed. The figures still differ.")
    press(editor, "s", "list of 1 outstanding")
    expect_in_list("1. Different figures")
    press(editor, "fs", "list of 0 outstanding")
    quit(editor)

    again = start_showing("Pairing 1 of 1")
    press(again, "", "0 outstanding")
    quit(again)
  })
}

test "a line with just a no-break space is a blank line, and is saved as it is" with scenarios {
  left = "Reports are public.\n\nThey are free."
  right = "Les rapports sont publics.\n\u{a0}\nIls sont gratuits."
  with_sentences(left, right, editor => {
    press(editor, "jl", "Pairing 2 of 2")
    press(editor, "{retyping("gratuits", "payants", ".")}s", "list of 1 outstanding")
    expect_files(left, right.replace("gratuits", "payants"))
  })
}
