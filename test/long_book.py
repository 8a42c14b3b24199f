#!/usr/bin/env python3
"""Proofreads a book of a million words with the built program, $PROGRAM, in three sittings."""
import os
import random

from typist import finish, press, start

random.seed(1)
names = ["".join(random.choices("aeiouzxjpkw", k=9)) for _ in range(200_000)]
lines = [f"The rnill  of {random.choice(names)} stood by the river in 1791.\r\n" for _ in range(100_000)]
book = "".join(lines).encode() + b"\xff no final line break"
os.mkdir("scans")
with open("scans/book.txt", "wb") as file:
    file.write(book)
with open("words.txt", "w") as file:
    file.write("\n".join(names))

program, keyboard = start("scans/book.txt", "--words", "words.txt")
press(keyboard, b"", b"100,000")
press(keyboard, b"\r", b"99,999 more")
finish(program, keyboard, b"aqn")
assert not os.path.exists("scans/book.corrected.txt")

program, keyboard = start("scans/book.txt", "--words", "words.txt")
press(keyboard, b"", b"Resumed")
finish(program, keyboard, b"sq")
with open("scans/book.corrected.txt", "rb") as file:
    assert file.read() == book.replace(b"rnill", b"mill")
with open("scans/book.txt", "rb") as file:
    assert file.read() == book
assert sorted(os.listdir("scans")) == ["book.corrected.txt", "book.corrected.txt.progress", "book.txt"]

# Every name is a suspect now, and so is "by".
with open("suspects.txt", "w") as file:
    file.write("by\n")
suspects = ["--suspects", "words.txt", "--suspects", "suspects.txt"]
program, keyboard = start("scans/book.txt", "--words", "words.txt", *suspects)
press(keyboard, b"", b"200,000")
press(keyboard, b"\x1b[H\t\te\x15near\r", b"99,999 more")
finish(program, keyboard, b"asq")
with open("scans/book.corrected.txt", "rb") as file:
    assert file.read() == book.replace(b"rnill", b"mill").replace(b" by ", b" near ")
