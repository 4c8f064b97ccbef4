import ../tests/reviser { Reviser }

test "a deleted sentence fits what another program has since done around it" {
  (text, revised, expected) = each(
    // It added sentences.
    ("A1. Old.\n\nB1.", "A1.\n\nNew.\n\nB1.", "A1. Old.\n\nNew.\n\nB1."),
    ("A1.\n\nOld.\n\nB1.", "A1. Now.\n\nNew. B1.", "A1. Now.\n\nOld.\n\nNew. B1."),
    ("A1.\n\nOld.\n\nB1.", "A1.\n\nNew.\n\nB1.", "A1.\n\nNew.\n\nOld.\n\nB1."),
    ("A1.\nOld.\nB1.", "A1.\n\nNew.\n\nB1.", "A1.\n\nNew.\n\nOld.\nB1."),
    ("\u{feff}\tOld.\nB1.", "\u{feff}New.\nB1.", "\u{feff}New.\n\tOld.\nB1."),
    ("A1. Old.\t", "A1.\nNew.", "A1. Old.\t\nNew."),
    ("A1. Old. B1.", "A1.\nNew.\nB1.", "A1.\nNew.\nOld. B1."),
    // It changed the layout.
    ("A1. Old. B1.", "A1.\n\nB1.", "A1. Old.\n\nB1."),
    ("A1.\n\tOld.\nB1.", "A1.\t\n  B1.", "A1.\t\n\tOld.\n  B1."),
    ("A1.\nOld.\n\nB1.", "A1.\r\n\r\nB1.", "A1.\r\nOld.\r\n\r\nB1."),
    ("\tOld. B1.", "\u{feff}\tB1.", "\u{feff}\tOld. B1."),
    ("A1.\nOld.", "A1.\n", "A1.\nOld.\n"),
  )
  var reviser = Reviser.of(text, text)
  reviser.delete(if text.starts_with("A1") { 1 } else { 0 })
  reviser.reopen(revised)
  for number in 0..5 { reviser.put_back(number) }
  expect reviser.text() == expected
}
