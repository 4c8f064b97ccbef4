#!/usr/bin/env python3
"""Edits, realigns and saves a very long treaty in the built program, $PROGRAM."""
import fcntl
import json
import os
import pty
import random
import re
import select
import shutil
import struct
import subprocess
import termios
import textwrap
import time

ARTICLES = 5000  # This makes 30,000 sentences, which is about the longest trade agreement.
UNTRANSLATED = range(2000, 2100)

rng = random.Random(1)


def sentence(length, figure):
    words = "".join(rng.choice("aeioutnrs ") for _ in range(length)).split()
    return f"The {' '.join(words)}{figure} end."


def treaty():
    left, right = [], []
    for number in range(1, ARTICLES + 1):
        lengths = [rng.randrange(30, 250) for _ in range(5)]
        figures = [f" {rng.randrange(5000)}" if rng.random() < 0.2 else "" for _ in lengths]
        translated = [int(length * rng.uniform(1.05, 1.25)) for length in lengths]
        left.append(f"Article {number}\n\n{' '.join(map(sentence, lengths, figures))}\n\n")
        if number not in UNTRANSLATED:
            right.append(f"Artikel {number}\n\n{' '.join(map(sentence, translated, figures))}\n\n")
    return "".join(left), "".join(right)


def screen(output):
    """Plays the output on just enough of a terminal: text, cursor moves and erased rows."""
    cells, row, column = {}, 1, 1
    parts = re.findall(r"\x1b\[([^A-Za-z]*)([A-Za-z])|(.)", output.decode(errors="ignore"))
    for arguments, command, char in parts:
        if command == "H":
            row, column = map(int, arguments.split(";"))
        elif command == "K":
            cells.update({(row, each): " " for each in range(1, 81)})
        elif char:
            cells[row, column] = char
            column += 1
    return "\n".join("".join(cells.get((y, x), " ") for x in range(1, 81)) for y in range(1, 25))


class Editor:
    def __init__(self):
        self.keyboard, terminal = pty.openpty()
        fcntl.ioctl(terminal, termios.TIOCSWINSZ, struct.pack("4H", 24, 80, 0, 0))
        command = [os.environ["PROGRAM"], "left.txt", "right.txt", "review"]
        self.process = subprocess.Popen(command, stdin=terminal, stdout=terminal)
        os.close(terminal)
        self.output = b""

    def press(self, keys, expected):
        started = time.monotonic()
        os.write(self.keyboard, keys.encode())
        while expected not in screen(self.output):
            if not select.select([self.keyboard], [], [], 120)[0]:
                self.process.kill()
                raise AssertionError(f"it didn't show {expected!r}, but\n{screen(self.output)}")
            self.output += os.read(self.keyboard, 65536)
        print(f"{expected}: {time.monotonic() - started:.2f} s")

    def quit(self):
        os.write(self.keyboard, b"q")
        try:
            while os.read(self.keyboard, 65536):
                pass
        except OSError:
            pass  # On Linux, this is how a read says that the program has closed the terminal.
        assert self.process.wait() == 0


def write(name, text):
    with open(name, "w", encoding="utf-8") as file:
        file.write(text)


def read(name):
    with open(name, encoding="utf-8") as file:
        return file.read()


left, right = treaty()
write("left.txt", left)
write("right.txt", right)
editor = Editor()
editor.press("", "Artikel 1")
editor.press("\r bis\rp", "Pinned.")
editor.press("r", "Realign")
editor.press("\x1b[F", f"Pairing {6 * ARTICLES} of")
editor.press("s", "Saved")
editor.quit()

assert read("left.txt") == left.replace("Article 1\n", "Article 1 bis\n", 1)
assert read("right.txt") == right
pairings = json.loads(read("review/pairings.json"))["pairings"]
assert len(pairings) == 6 * ARTICLES
assert sum(not pair["right"] for pair in pairings) == 6 * len(UNTRANSLATED)
assert read("review/outstanding.txt").splitlines()[0].endswith(f": {6 * len(UNTRANSLATED) + 1}")

# One text is rewrapped at 50 columns, and given no-break spaces.
paragraphs = [textwrap.fill(each, 50, break_long_words=False) for each in right.split("\n\n")]
respaced = "\n\u00a0\n".join(paragraphs).replace(" end.", "\u00a0end.")
write("right.txt", respaced)
editor = Editor()
editor.press("", f"Pairing 1 of {6 * ARTICLES}")
editor.press("s", f"list of {6 * len(UNTRANSLATED) + 1} outstanding")
editor.quit()
assert read("right.txt") == respaced

# Every sentence of one text is changed between runs.
write("right.txt", right.replace(" end.", " Ende.").replace("Artikel", "Artikolo"))
editor = Editor()
editor.press("", f"{6 * (ARTICLES - len(UNTRANSLATED)):,} sentences changed")
editor.press("s", f"list of {6 * ARTICLES:,} outstanding")
editor.quit()

# Two of those are put back, one of them after it has been deleted too.
editor = Editor()
editor.press("", f"{6 * ARTICLES} outstanding")
editor.press("ljwk", f"{6 * ARTICLES - 1} outstanding")
editor.press("\x1b[Fd", "(deleted)")
editor.press("w", "The old wording is back.")
editor.press("s", f"list of {6 * ARTICLES - 2:,} outstanding")
editor.quit()

# They come back wrapped, as they were when they were last agreed.
agreed = re.findall(r"The[^.]*\.", respaced)
now = re.findall(r"The[^.]*\.", right.replace(" end.", " Ende."))
assert re.findall(r"The[^.]*\.", read("right.txt")) == [agreed[0], *now[1:-1], agreed[-1]]

# In a new folder, every sentence has figures, and all but the headings' differ from their partners'.
shutil.rmtree("review")
write("left.txt", left.replace(" end.", " of 14,500 in 12 end."))
write("right.txt", left.replace(" end.", " of 14 500 in 18 end."))
editor = Editor()
editor.press("", f"{5 * ARTICLES} outstanding")
editor.press("n", "Figures differ: 12 | 18")
editor.press("fn" * 100, f"{5 * ARTICLES - 100} outstanding")
editor.press("r", "Realigning changed nothing")
editor.press("s", f"list of {5 * ARTICLES - 100:,} outstanding")
editor.quit()
listed = read("review/outstanding.txt")
assert listed.count("Figures differ: 12 | 18\n") == 5 * ARTICLES - 100
assert listed.count("Figures accepted: 12 | 18\n") == 100

editor = Editor()
editor.press("", f"{5 * ARTICLES - 100} outstanding")
editor.quit()

# In a new folder, another program adds an article before all the others, and renumbers them.
shutil.rmtree("review")
write("left.txt", left)
write("right.txt", left)
editor = Editor()
editor.press("", "0 outstanding")
editor.press("s", "Saved")
editor.quit()
renumbered = re.sub(r"Article (\d+)", lambda found: f"Article {int(found[1]) + 1}", left)
write("left.txt", f"Article 1\n\nObservers may attend.\n\n{renumbered}")
editor = Editor()
editor.press("", f"{ARTICLES + 1:,} sentences changed")
editor.press("s", f"list of {ARTICLES + 1:,} outstanding")
editor.quit()
for pair in json.loads(read("review/pairings.json"))["pairings"]:
    if pair["right"] and pair["right"][0]["text"].startswith("The"):
        assert pair["left"] == pair["right"]

# It then deletes all of the other text but its first heading, and three sentences are put back.
write("right.txt", "Article 1\n")
editor = Editor()
editor.press("", f"{6 * ARTICLES - 1:,} sentences changed")
editor.press("l\x1b[Fwkkwjws", "Saved")
editor.quit()
assert read("right.txt") == f"Article 1\n\n{' '.join(re.findall(r'The[^.]*[.]', left)[-3:])}\n\n"
