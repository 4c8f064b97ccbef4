import ./samples { Reviser }

const reports = "Article 2\nReports\n\nReports are public.  They are free. Fees are waived.\n"

const rapports =
  "Article 2\nRapports\n\nLes rapports sont publics. Ils sont gratuits. Les frais sont levés.\n"

const table_rows = "Cod\tNorth\t100\t\n\tHake\tIt is allowed.\t40\n"

test "a sentence that's deleted and put back leaves its file as it was" {
  (left, right, count) = each(
    (reports, rapports, 5),
    (table_rows, table_rows, 3),
    ("上诉免费。各方应：\n", "上诉免费。各方应：\n", 2),
  )
  var reviser = Reviser.of(left, right)
  number = each(0..count)
  reviser.delete(number)
  expect reviser.text() != left
  reviser.put_back(number)
  expect reviser.text() == left and reviser.outstanding() == []
}

const orders: List<[Size; 3]> = [[2, 3, 4], [2, 4, 3], [3, 2, 4], [3, 4, 2], [4, 2, 3], [4, 3, 2]]

test "a paragraph's sentences come back as they were in any order, and in a later run" {
  var reviser = Reviser.of(reports, rapports)
  for number in orders[each(0..6)] { reviser.delete(number) }
  if each(false, true) { reviser.reopen() }
  for number in orders[each(0..6)] { reviser.put_back(number) }
  expect reviser.text() == reports
}

test "a paragraph comes back by itself, though the other text runs it into the next" {
  left = "Reports are public.\n\nFees are due in March.\n\nAppeals are free.\n"
  right = "Les rapports sont publics.\n\nLes droits sont dus en mars. Les recours sont gratuits.\n"
  var reviser = Reviser.of(left, right)
  if each(false, true) {
    reviser.delete(1)
  } else {
    reviser.reopen_with("Reports are public.\n\nAppeals are free.\n")
  }

  if each(false, true) { reviser.put_back(1) } else { reviser.write(1, "Fees are due in March.") }
  expect reviser.text() == left
}
