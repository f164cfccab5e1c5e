#!/usr/bin/env python3
"""Times the texts that are slowest to save. Run it in an empty folder, with the built server's path
in PROGRAM, a free port in PORT, and that port's http address in URL."""
import pathlib
import random
import sys

sys.path.insert(0, str(pathlib.Path(__file__).resolve().parent.parent / "test"))
from driver import MAX_COPY, TEAMS, call, draft, hire, log_in, prose, save, start

ROWS = [f"{label} {word} {word}\n" for label in "abc" for word in "xy"]


def repetitive_copies(admin, editor):
    for name, pieces in [("lines", ["a\n", "b\n"]), ("words", ["a ", "b "]), ("marks", ".,"), ("rows", ROWS)]:
        one, other, third = ("".join(random.choices(pieces, k=MAX_COPY))[:MAX_COPY] for _ in range(3))
        path = draft(admin, one)
        assert save(editor, path, 1, other, label=f"shuffle repeated {name}")["text"] == other
        save(editor, path, 1, third, 409, "and from a stale copy")

        # What is hidden at the end is stranded, so this is matched by rows as well as by words.
        path = draft(admin, one[: MAX_COPY - 50] + "\nIt is ⟦custodian|1⟧ now.")
        held = "/held/" + save(editor, path, 1, other, 202, "and with a hidden figure")["id"]
        call(admin, "POST", held + "/decision", {"verdict": "keep", "revision": 1}, 204, "and accept that")


def repetitive_held_saves(admin, editor):
    """Both sides shuffle their half, and a row that only seems stripped has each merge tried twice."""
    rows = "Grade A: TBC a year\nGrade B: TBC a year\n"
    reworded = "Grade A2: TBC a week\n" + rows.replace("year", "week")
    bonus = "Leave stays.\nBonuses reach ⟦custodian|1⟧.\n"
    for name, pieces in [("lines", ["a\n", "b\n"]), ("marks", ".,"), ("rows", ROWS)]:
        size = MAX_COPY // 2 - 200
        halves = ["".join(random.choices(pieces, k=size))[:size] + "\n" for _ in range(5)]
        path = draft(admin, halves[0] + "Rates\n" + rows + "End\n" + halves[1] + bonus)
        save(admin, path, 1, halves[2] + "Rates\n" + rows + "End\n" + halves[1] + bonus)
        sent = halves[0] + "Rates\n" + rows.replace("TBC", "1") + "End\n" + halves[3] + "Leave stays.\n"
        held = "/held/" + save(editor, path, 1, sent, 202, f"hold a stale shuffle of {name}")["id"]
        save(admin, path, 2, halves[4] + "Rates\n" + reworded + "End\n" + halves[1] + bonus)
        call(admin, "POST", held + "/decision", {"verdict": "keep", "revision": 3}, 204, "and accept that")


def hidden_lines(admin, editor):
    """Some have no blank line left, so each is placed twice, by words and again by rows."""
    for name, pieces in [("lines", ["a\n", "b\n", "\n"]), ("line breaks", "\r\n"), ("rows", ROWS + ["\n"])]:
        one, other = ("".join(random.choices(pieces, k=MAX_COPY))[:MAX_COPY] for _ in range(2))
        secrets = one[: MAX_COPY * 3 // 4].replace("\n\n", "\n⟦custodian|1⟧\n", 2500)
        path = draft(admin, secrets + "\nIt is ⟦custodian|1⟧ now.")
        held = "/held/" + save(editor, path, 1, other, 202, f"shuffle {name} among hidden lines")["id"]
        call(admin, "POST", held + "/decision", {"verdict": "keep", "revision": 1}, 204, "and accept that")


def largest_circular(admin, editors):
    """Each team fills its own copy with a passage, so the custodians' copy is far over the limit."""
    path = draft(admin, "Pay.\n")
    for team, editor in zip(TEAMS, editors):
        label = "add the last team's passage" if team == TEAMS[-1] else None
        save(editor, path, 1, f"Pay.\n⟦{team}|{prose(MAX_COPY - 21)}\n⟧", label=label)
    whole = call(admin, "GET", path, label="download the largest circular")
    save(admin, path, whole["revision"], whole["text"].replace("Pay", "Fee"), label="send it back")
    save(admin, path, whole["revision"], whole["text"].replace("year", "week"), label="and edit every line")
    save(admin, path, whole["revision"], whole["text"].replace("year", "hour"), 409, "conflict on every line")
    save(admin, path, whole["revision"], whole["text"].replace(" a year", " I year"), label="merge on every line")
    held = "/held/" + save(editors[0], path, 5, "", 202, "strand it all")["id"]
    revision = call(admin, "GET", held + "/review", label="review that")["revision"]
    call(admin, "POST", held + "/decision", {"verdict": "remove", "revision": revision}, 204, "remove it")
    assert call(admin, "GET", path)["text"] == ""


def longest_layouts(admin, editors):
    """The author shares a long passage with each team, and moves a figure from above them all."""
    path = draft(admin, "It is ⟦custodian|1⟧ now.\nPay is due in May.\n")
    lines = "a\nb\n" * (MAX_COPY // 4 - 30)
    for team, editor in zip(TEAMS, editors):
        save(editor, path, 1, f"It is  now.\nPay is due in May.\n⟦{team}|{lines}⟧")
    held = "/held/" + save(editors[0], path, 2, f"Pay is due in May.\n⟦team0|{lines}⟧It is  now.", 202)["id"]
    review = call(admin, "GET", held + "/review", label="review the longest layout")
    decision = {"verdict": "place", "revision": review["revision"]}
    for name, piece in [("letters", "a"), ("tags", "⟦1⟧"), ("marks", "⟦")]:
        layout = piece * (((32 << 20) - 100) // len(piece.encode()))
        refusal = call(admin, "POST", held + "/decision", decision | {"layout": layout}, 400, f"refuse 32 MB of {name}")
        assert refusal["error"] == "bad_layout"
    call(admin, "POST", held + "/decision", decision | {"layout": review["layout"]}, 204, "send the layout back")
    assert call(admin, "GET", path)["text"].endswith("It is ⟦custodian|1⟧ now.")


def most_sentences(admin, editors, name, pair):
    """Judging every sentence of this at once would take more memory than a request may have."""
    path = draft(admin, "Pay is due in May.\n")
    lines = pair * (MAX_COPY // len(pair) - 20)
    for team, editor in zip(TEAMS, editors):
        save(editor, path, 1, f"Pay is due in May.\n⟦{team}|{lines}⟧")
    whole = call(admin, "GET", path)
    save(admin, path, whole["revision"], whole["text"].replace("Pay", "Fee"))
    merged = save(admin, path, whole["revision"], whole["text"].replace("May", "Jun"), label=f"merge the most {name}")
    assert merged["text"] == whole["text"].replace("Pay", "Fee").replace("May", "Jun")


def most_lines_to_quote(admin, editors):
    """A note's lines are looked up among the circular's, which are all different here."""
    path = draft(admin, "It is ⟦custodian|1⟧ now.\nPay is due in May.\n")
    for letter, team, editor in zip("abcdefghijklmnop", TEAMS, editors):
        lines = "".join(f"{letter}{chr(0x3400 + n)}\n" for n in range(MAX_COPY // 5 - 30))
        save(editor, path, 1, f"It is  now.\nPay is due in May.\n⟦{team}|{lines}⟧")
    held = "/held/" + save(editor, path, 2, f"Pay is due in May.\n⟦{team}|{lines}⟧", 202)["id"]
    note = lines[:999] + lines[:999].replace("p", "a") + "No"
    decision = {"verdict": "place", "revision": 17, "note": note}
    call(admin, "POST", held + "/decision", decision, 204, "look a note up among the most lines")
    assert call(editor, "GET", held, label="read that note")["note"] == lines[:999] + "No"


def longest_wait(admin, editors):
    """A note's lines are also looked up in every version of a long passage since the save was held."""
    def passage(n):
        return f"It is ⟦custodian|1⟧ now.\nPay is due in May.\n⟦team1|{lines}We can go to {n}.\n⟧"

    lines = prose(MAX_COPY - 200) + "\n"
    path = draft(admin, passage(0))
    held = "/held/" + save(editors[0], path, 1, "Pay is due in May.\n", 202)["id"]
    for n in range(1, 1101):
        save(admin, path, n, passage(n))
    decision = {"verdict": "reject", "revision": 1, "note": "> We can go to 0.\n" + lines[: lines.index("\n", 1800) + 1]}
    call(admin, "POST", held + "/decision", decision, 204, "look a note up in 1,100 versions")
    assert call(editors[0], "GET", held)["note"] == "> \n"


def most_quotes(admin, editors):
    """Every part of the note is a hidden line, and nearly matches all of the public text."""
    for name, piece in [("words", "a "), ("letters", "a")]:
        lines = "".join(piece * n + "\n" for n in range(1, 300))
        path = draft(admin, f"It is ⟦custodian|{lines}⟧ now.\nPay is due in May.\n" + "aa " * 30_000)
        held = "/held/" + save(editors[0], path, 1, "Pay is due in May.\n" + "aa " * 30_000, 202)["id"]
        decision = {"verdict": "reject", "revision": 1, "note": (piece * 2000)[:2000]}
        call(admin, "POST", held + "/decision", decision, 204, f"look up a note of repeated {name}")
        assert "a" not in call(editors[0], "GET", held)["note"]


def most_phrases(admin, editors):
    """Each line of the note is looked for in every team's copy, and in the save."""
    lines = "".join(f"{one} {other}\n" for one in "abcdefghijklmnopqrstuv" for other in "abcdefghijklmnopqrstuv")
    public = "".join(f"{random.choice('abcdefghijklmnopqrstuv') * 2} " for _ in range(MAX_COPY // 3 - 1000))
    path = draft(admin, f"It is ⟦custodian|{lines}⟧ now.\nPay is due in May.\n{public}")
    held = "/held/" + save(editors[0], path, 1, f"Pay is due in May.\n{public}", 202)["id"]
    call(admin, "POST", held + "/decision", {"verdict": "reject", "revision": 1, "note": lines}, 204, "look up the most phrases")
    assert call(editors[0], "GET", held)["note"] == ""


def most_near_copies(admin, editor):
    """Each changed sentence shares half of its own words with half of the added ones."""
    count = MAX_COPY // len("a b c d  x.\na b y.\n") // 2
    path = draft(admin, "It is ⟦custodian|1⟧ now.\n" + "a b c d x.\ne f g h x.\n" * count)
    sent = "It is  now.\n" + "a b c d  x.\ne f g h  x.\n" * count + "a b y.\ne f y.\n" * (count - 10)
    save(editor, path, 1, sent, label="add the most near copies")


server = start()
try:
    admin = log_in("admin")
    editors = [hire(admin, team) for team in TEAMS]
    repetitive_copies(admin, editors[0])
    repetitive_held_saves(admin, editors[0])
    hidden_lines(admin, editors[0])
    largest_circular(admin, editors)
    longest_layouts(admin, editors)
    for name, pair in [("sentences", "a\nb\n"), ("rows of a scale", "a.\nb.\n"), ("paragraphs", "1.1 a\n1.2 b\n")]:
        most_sentences(admin, editors, name, pair)
    most_lines_to_quote(admin, editors)
    most_quotes(admin, editors)
    most_phrases(admin, editors)
    longest_wait(admin, editors)
    most_near_copies(admin, editors[0])
finally:
    server.kill()
