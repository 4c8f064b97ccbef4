// Saving in the whole program: other people's changes, failures and signals.
import tasks
import server/scenarios { main_host, read_file, write_file }
import ./machine { en_txt, expect_in_list, fr_txt, press, quit, start, with_texts }

test "both texts and the list are saved, and the next run has the marks and pins" with scenarios {
  with_texts(() => {
    editor = start()
    press(editor, "pj\r\x15It lasts 20 years.\rjl\r Jamais.\rs", "Saved, with a list of 2")
    quit(editor)
    expect read_file("en.txt") == en_txt.replace("10", "20")
    expect read_file("fr.txt") == fr_txt.replace("partir.", "partir. Jamais.")
    expect read_file("review/outstanding.txt") is some(list)
      and list.contains("Review:  Il dure 10")

    again = start()
    press(again, "", "═══")
    press(again, "", "2 outstanding")
    press(again, "ncncs", "Saved, with a list of 1")
    expect_in_list("1. Different figures")
    press(again, "nfs", "Saved, with a list of 0")
    quit(again)
  })
}

test "of two revisers at once, the second is asked before overwriting the first" with scenarios {
  with_texts(() => {
    (first, second) = (start(), start())
    press(first, "\r bis\rs", "Saved")
    press(second, "\r ter\rs", "Someone else has changed en.txt")
    expect read_file("en.txt") == en_txt.replace("Article 1", "Article 1 bis")
    press(second, "k", "as left-1.txt and right-1.txt")
    expect read_file("review/left-1.txt") == en_txt.replace("Article 1", "Article 1 ter")
    press(second, "sO", "Saved")
    expect read_file("en.txt") == en_txt.replace("Article 1", "Article 1 ter")
    quit(first)
    quit(second)
  })
}

test "overwriting asks again if there's been another change since the question" with scenarios {
  with_texts(() => {
    editor = start()
    write_file("en.txt", en_txt.replace("10", "20"))
    press(editor, "\r bis\rl\r bis\rs", "Someone else has changed en.txt in")

    (name, named) = each(("fr.txt", "en.txt and fr.txt in"), ("en.txt", "en.txt in"))
    write_file(name, "Written while the question was on the screen.")
    press(editor, "O", "Someone else has changed {named}")
    _ = tasks.sleep(1s)
    expect read_file(name) == "Written while the question was on the screen."

    press(editor, "O", "Saved")
    expect read_file("en.txt") == en_txt.replace("Article 1", "Article 1 bis")
    expect read_file("fr.txt") == fr_txt.replace("Article 1", "Article 1 bis")
    quit(editor)
  })
}

test "a text that was only changed elsewhere isn't overwritten" with scenarios {
  with_texts(() => {
    editor = start()
    write_file("fr.txt", fr_txt.replace("10", "30"))
    press(editor, "\r bis\rs", "Saved")
    quit(editor)
    expect read_file("fr.txt") == fr_txt.replace("10", "30")
  })
}

test "the list has a passage that was changed elsewhere while the editor was open" with scenarios {
  with_texts(() => {
    editor = start()
    write_file("fr.txt", fr_txt.replace("10", "30"))
    press(editor, "s", "Saved")
    expect read_file("review/outstanding.txt") is some(list)
      and list.contains("Review:  It lasts 10 years.")
    press(editor, "", "list of 1 outstanding")
    press(editor, "", "fr.txt was changed elsewhere")
    quit(editor)
  })
}

test "a text that can't be read any more is reported, and the other is still saved" with scenarios {
  with_texts(() => {
    editor = start()
    write_file("fr.txt", [0xe9])
    press(editor, "\r bis\rs", "fr.txt is gone or can't be read")
    press(editor, "", "list of 1 outstanding")
    quit(editor)
    expect read_file("en.txt") == en_txt.replace("Article 1", "Article 1 bis")
  })
}

test "a save that fails says so and doesn't quit, and the edit is still there to save"
    with scenarios {
  with_texts(() => {
    editor = start()
    main_host().edit_disk((edit disk) => disk.free_bytes = 0)
    press(editor, "\r bis\r{each("s", "qs")}", "Not saved: ")
    press(editor, "j", "unsaved, 1 outstanding")
    expect read_file("en.txt") == en_txt

    main_host().edit_disk((edit disk) => disk.free_bytes = 1_000_000)
    press(editor, "s", "list of 1 outstanding")
    quit(editor)
    expect read_file("en.txt") == en_txt.replace("Article 1", "Article 1 bis")
  })
}

test "after a save that stopped partway, undoing the edit still has to be saved" with scenarios {
  with_texts(() => {
    editor = start()
    write_file("review/outstanding.txt/in-the-way", "")
    press(editor, "\r bis\rs", "Not saved: ")
    expect read_file("en.txt") == en_txt.replace("Article 1", "Article 1 bis")
    press(editor, "uq", "Save before quitting?")
    editor.type_text("D")
    expect editor.wait_for_exit(5s) == 0

    again = start()
    press(again, "", "1 sentence changed since")
    quit(again)
  })
}

test "copies that can't be saved aren't reported as kept" with scenarios {
  with_texts(() => {
    editor = start()
    write_file("en.txt", en_txt.replace("10", "20"))
    press(editor, "\r bis\rs", "Someone else has changed")
    main_host().edit_disk((edit disk) => disk.free_bytes = 0)
    press(editor, "k", "couldn't be copied")
    editor.type_text("qD")
    expect editor.wait_for_exit(5s) == 0
  })
}

test "a signal keeps unsaved edits as copies, which are marked once they're put in place"
    with scenarios {
  with_texts(() => {
    write_file("review/left-1.txt", "An earlier copy.")
    editor = start()
    press(editor, "\r bis\r", "unsaved")
    editor.signal(each(:hup, :term))
    expect editor.wait_for_exit(10s) is not none
    expect read_file("en.txt") == en_txt and read_file("review/left-1.txt") == "An earlier copy."

    write_file("en.txt", read_file("review/left-2.txt") else panic("there's no copy"))
    again = start()
    press(again, "", "Article 1 bis")
    press(again, "j", "1 outstanding")
    quit(again)
  })
}
