#!/usr/bin/env python3
"""Times the texts that are slowest to save. Run it in an empty folder, with the built server's path
in PROGRAM, a free port in PORT, and that port's http address in URL."""
import pathlib
import random
import sys

sys.path.insert(0, str(pathlib.Path(__file__).resolve().parent.parent / "test"))
from driver import MAX_COPY, TEAMS, call, draft, hire, log_in, prose, save, start

ROWS = [f"{label} {word} {word}\n" for label in "abc" for word in "xy"]


def repetitive_copies(admin, editor):
    for name, pieces in [("lines", ["a\n", "b\n"]), ("words", ["a ", "b "]), ("marks", ".,"), ("rows", ROWS)]:
        one, other, third = ("".join(random.choices(pieces, k=MAX_COPY))[:MAX_COPY] for _ in range(3))
        path = draft(admin, one)
        assert save(editor, path, 1, other, label=f"shuffle repeated {name}")["text"] == other
        save(editor, path, 1, third, 409, "and from a stale copy")

        # What is hidden at the end is stranded, so this is matched by rows as well as by words.
        path = draft(admin, one[: MAX_COPY - 50] + "\nIt is ⟦custodian|1⟧ now.")
        held = "/held/" + save(editor, path, 1, other, 202, "and with a hidden figure")["id"]
        call(admin, "POST", held + "/decision", {"verdict": "keep", "revision": 1}, 204, "and accept that")


def largest_circular(admin, editors):
    """Each team fills its own copy with a passage, so the custodians' copy is far over the limit."""
    path = draft(admin, "Pay.\n")
    for team, editor in zip(TEAMS, editors):
        label = "add the last team's passage" if team == TEAMS[-1] else None
        save(editor, path, 1, f"Pay.\n⟦{team}|{prose(MAX_COPY - 20)}⟧", label=label)
    whole = call(admin, "GET", path, label="download the largest circular")
    save(admin, path, whole["revision"], whole["text"].replace("Pay", "Fee"), label="send it back")
    save(admin, path, whole["revision"], whole["text"].replace("year", "week"), label="and edit every line")
    held = "/held/" + save(editors[0], path, 4, "", 202, "strand it all")["id"]
    revision = call(admin, "GET", held + "/review", label="review that")["revision"]
    call(admin, "POST", held + "/decision", {"verdict": "remove", "revision": revision}, 204, "remove it")
    assert call(admin, "GET", path)["text"] == ""


server = start()
try:
    admin = log_in("admin")
    editors = [hire(admin, team) for team in TEAMS]
    repetitive_copies(admin, editors[0])
    largest_circular(admin, editors)
finally:
    server.kill()
