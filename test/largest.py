#!/usr/bin/env python3
"""Takes the longest copy through each route of the built server, and prints the times."""
import time

from driver import MAX_COPY, TEAMS, call, draft, hire, log_in, prose, save, start


def patched(text, patch):
    data = text.encode()
    for splice in reversed(patch):
        data = data[: splice["at"]] + splice["insert"].encode() + data[splice["at"] + splice["remove"] :]
    return data.decode()


def longest_copy(admin, editors):
    path = draft(admin, prose(MAX_COPY, with_figures=True), "draft the longest circular")
    first = call(editors[0], "GET", path, label="download it")["text"]
    second = call(editors[1], "GET", path)["text"]
    save(editors[0], path, 1, first.replace("a year", "a week"), label="change every line")
    merged = save(editors[1], path, 1, "Draft\n" + second, label="merge a stale copy")["text"]
    assert merged == "Draft\n" + second.replace("a year", "a week")
    save(editors[1], path, 1, second.replace("a year", "a day"), 409, "conflict on every line")
    feed = call(editors[1], "GET", f"{path}/changes?after=1&role={TEAMS[1]}", label="read the feed")
    assert patched(second, feed["patch"]) == merged

    held = "/held/" + save(editors[1], path, 3, prose(MAX_COPY), 202, "rewrite everything")["id"]
    review = call(admin, "GET", held + "/review", label="review that")
    note = "⟦team0|" + "𝄞" * 1991 + "⟧."
    decision = {"verdict": "keep", "revision": 3, "note": note}
    call(admin, "POST", held + "/decision", decision | {"note": "a" * ((32 << 20) - 100)}, 400, "refuse a 32 MB note")
    call(admin, "POST", held + "/decision", decision, 204, "accept it, with the longest note")
    assert [call(reader, "GET", held)["note"] for reader in [admin, editors[1]]] == [note, "."]
    assert call(admin, "GET", path)["text"] == review["text_if_kept"]
    return path


def longest_table(admin, editor):
    def table(row, labels):
        return "".join(row.replace("#", f"⟦custodian|{n}⟧" if n % 100 else "").replace("@", str(n)) for n in labels)

    labels = range(1001, 1001 + MAX_COPY // len("Pay of ⟦custodian|1001⟧ for grade 1001\n".encode()))
    path = draft(admin, table("Pay of # for grade @\n", [n for n in labels if n % 100]))
    sent = "".join(f"Wage:  to band {n}\n" for n in labels)
    save(editor, path, 1, sent, label="reword the longest table, and add rows")
    assert call(admin, "GET", path)["text"] == table("Wage: # to band @\n", labels)
    sent = "".join(f"Fee:  to band {n}\n" for n in reversed(labels))
    save(editor, path, 2, sent, 202, "reword and reverse it")


def longest_stale_table(admin, editor):
    labels = range(1001, 1001 + MAX_COPY // len("Grade 1001: TBC a year\n") - 100)
    unfilled = "".join(f"Grade {n}: TBC a year\n" for n in labels)
    filled = unfilled.replace("TBC", "900")

    path = draft(admin, unfilled)
    save(editor, path, 1, "".join(f"Band X{n}: TBC a week\n" for n in labels))
    clashes = save(admin, path, 1, filled, 409, "fill the longest table after it's relabeled")["conflicts"]
    assert clashes == [{"your_line": n, "current_line": n} for n in range(1, len(labels) + 1)]

    path = draft(admin, unfilled + "Bonuses reach ⟦custodian|1⟧.\n")
    reworded = "Band 1000: TBC a week\n" + unfilled.replace("Grade", "Band").replace("year", "week")
    save(admin, path, 1, reworded + "Bonuses reach ⟦custodian|1⟧.\n")
    held = "/held/" + save(editor, path, 1, filled, 202, "and after it's reworded and gains a row")["id"]
    save(admin, path, 2, "Pay\n" + reworded + "Bonuses reach ⟦custodian|1⟧.\n")
    call(admin, "GET", held + "/review", label="review that")
    call(admin, "POST", held + "/decision", {"verdict": "remove", "revision": 3}, 204, "accept it")
    assert call(admin, "GET", path)["text"] == "Pay\n" + reworded.replace("TBC", "900").replace("900", "TBC", 1)


def most_hidden_lines(admin, editor):
    def paragraphs(above, hidden):
        return "".join(f"Note {n}.\n{above.replace('@', str(n))}{hidden}\n" for n in labels)

    secret = "⟦custodian|1⟧"
    labels = range(1001, 1001 + MAX_COPY // len(f"Note 1001.\n{secret}\n".encode()))
    path = draft(admin, paragraphs("", secret))
    save(editor, path, 1, paragraphs("", "Typed."), 202, "type on every hidden line")
    save(editor, path, 1, paragraphs("New @.\n", ""), label="add a line above each")
    assert call(admin, "GET", path)["text"] == paragraphs("New @.\n", secret)


def most_cells(admin, editor):
    labels = range(1001, 1001 + MAX_COPY // len("P1001,⟦team1|1⟧,⟦team1|2⟧\n".encode()))
    path = draft(admin, "".join(f"P{n},⟦team1|1⟧,⟦team1|2⟧\n" for n in labels))
    held = "/held/" + save(editor, path, 1, "".join(f"P{n},\n" for n in labels), 202, "delete a column")["id"]
    assert len(call(admin, "GET", held + "/review", label="review that")["stranded"]) == 2 * len(labels)


def most_copies(admin, editor):
    labels = range(1001, 1001 + MAX_COPY // (2 * len("A1001 B1001 C1001 get  now.\n")))
    path = draft(admin, "".join(f"A{n} B{n} C{n} get ⟦team1|1⟧ now.\n" for n in labels))
    sent = "".join(f"X{n} B{n} C{n} get  now.\nA{n} B{n} Y{n} get  now.\n" for n in labels)
    held = "/held/" + save(editor, path, 1, sent, 202, "change and copy every sentence")["id"]
    assert len(call(admin, "GET", held + "/review", label="review that")["stranded"]) == len(labels)


def longest_numbering(admin, editor):
    def numbered(rows, first):
        return "".join(f"1.{n} {row}\n" for n, row in enumerate(rows, first))

    count = MAX_COPY // len("1.10000 ⟦team1|10000⟧\n".encode())
    figures = [f"⟦team1|{n}⟧" for n in range(count)]
    path = draft(admin, numbered(figures, 1))
    save(editor, path, 1, numbered([""] * (count + 1), 0), label="add a row to the longest scale")
    assert call(admin, "GET", path)["text"] == numbered([""] + figures, 0)

    rows = [figure if n % 2 else f"Note {n}." for n, figure in enumerate(figures)]
    path = draft(admin, numbered(rows, 1))
    sent = numbered(["First."] + ["" if n % 2 else f"Note {n}." for n in range(count)], 1)
    save(editor, path, 1, sent, label="renumber the longest list")
    assert call(admin, "GET", path)["text"] == numbered(["First."] + rows, 1)


def reversed_table(admin, editor, count):
    rows = [f"Post P{n}x: ⟦team1|£{20000 + n}⟧ a year\n" for n in range(count)]
    path = draft(admin, "".join(rows))
    sent = "".join(f"Post P{n}x:  a year\n" for n in reversed(range(count)))
    held = "/held/" + save(editor, path, 1, sent, 202, f"reverse {count} rows")["id"]
    began = time.monotonic()
    review = call(admin, "GET", held + "/review", label="review that")
    assert len(review["tags"]) == len(review["stranded"]) > 0 and all(tag["followed"] for tag in review["tags"])
    call(admin, "POST", held + "/decision", {"verdict": "place", "revision": 1}, 204, "place every figure")
    assert time.monotonic() - began < 10
    assert call(admin, "GET", path)["text"] == "".join(reversed(rows))


def most_tags(admin, editor):
    """They're all on one line, and the layout is longer than a copy may grow."""
    count = (MAX_COPY - 100) // len("a⟦team1|1⟧".encode())
    line, rest = "a⟦team1|1⟧" * count + "\n", "Leave is unchanged.\n"
    path = draft(admin, line + rest)
    sent = rest + "b" * (MAX_COPY - 100)
    held = "/held/" + save(editor, path, 1, sent, 202, "strand the most passages")["id"]
    assert len(call(admin, "GET", held + "/review", label="review that")["tags"]) == count
    layout = sent + "".join(f"⟦{n}⟧" for n in range(count, 1, -1))
    decision = {"verdict": "place", "revision": 1, "layout": layout, "drop": [1]}
    call(admin, "POST", held + "/decision", decision, 204, "place them in reverse")
    assert call(admin, "GET", path)["text"] == sent + f"⟦team1|{'1' * (count - 1)}⟧"


server = start()
try:
    admin = log_in("admin")
    editors = [hire(admin, team) for team in TEAMS]
    longest_table(admin, editors[0])
    longest_stale_table(admin, editors[0])
    most_hidden_lines(admin, editors[0])
    most_cells(admin, editors[0])
    most_copies(admin, editors[0])
    longest_numbering(admin, editors[0])
    reversed_table(admin, editors[0], 2000)
    reversed_table(admin, editors[0], MAX_COPY // len("Post P1000x: ⟦team1|£20000⟧ a year\n".encode()))
    most_tags(admin, editors[0])
    path = longest_copy(admin, editors)

    saved = call(admin, "GET", path)
    server.kill()
    server.wait()
    server = start()
    assert call(admin, "GET", path) == saved, "a save was lost"
    server.terminate()
    assert server.wait(20) == 0, "the server didn't stop cleanly"
finally:
    server.kill()
