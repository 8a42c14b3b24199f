#!/usr/bin/env python3
"""Times decisions in a chapter of 10,000 words, with 50 texts of 500 decisions in its notebook."""
import hashlib
import json
import random
import time
from pathlib import Path

from typist import finish, press, start

MISREADINGS = {"m": "rn", "h": "b", "e": "c", "l": "1", "n": "u", "k": "lc", "w": "vv", "d": "cl"}


def name():
    return "".join(random.choices("abcdefghijklmnopqrstuvwxyz", k=7)).title()


def write_job(chapter):
    """Writes a text and its progress, with 100 keeps and 400 fixes, all of different words."""
    text, decisions = "", []
    for count in range(500):
        decision = {"word": name(), "at": [len(text)]}
        if count >= 100:
            meant, seen = random.choice(list(MISREADINGS.items()))
            decision.update(word=decision["word"] + seen, fix=decision["word"] + meant)
        decisions.append(decision)
        text += decision["word"] + " "

    digest = hashlib.sha256(text.encode()).hexdigest()
    Path(f"{chapter}.txt").write_text(text)
    progress = {"text_digest": digest, "cursor": 0, "decisions": decisions}
    Path(f"{chapter}.corrected.txt.progress").write_text(json.dumps(progress))


random.seed(1)
for chapter in range(50):
    write_job(chapter)
    program, keyboard = start(f"{chapter}.txt", "--notebook", "town.notes")
    press(keyboard, b"", b"Resumed")
    finish(program, keyboard, b"qn")

lines = [f"The rnill of {name()} stood by the river at {name()}.\n" for _ in range(1000)]
Path("last.txt").write_text("".join(lines))
program, keyboard = start("last.txt", "--notebook", "town.notes")
press(keyboard, b"", b"Notebook: 50 other texts, 5,000 keeps, 20,000 fixes.")
seconds = []
for _ in range(20):
    began = time.monotonic()
    press(keyboard, b"\r", b"999 more")
    seconds.append(time.monotonic() - began)
    press(keyboard, b"u", b"about")
finish(program, keyboard, b"qn")

# Each does the same work, so the quickest is the one that other programs disturbed least.
print(f"A decision took from {min(seconds):.3f} s to {max(seconds):.3f} s.")
assert min(seconds) < 0.25
