#!/usr/bin/env python3
"""Takes the longest copy through each route of the built server, and prints the times."""
from driver import MAX_COPY, TEAMS, call, draft, hire, log_in, prose, save, start


def patched(text, patch):
    data = text.encode()
    for splice in reversed(patch):
        data = data[: splice["at"]] + splice["insert"].encode() + data[splice["at"] + splice["remove"] :]
    return data.decode()


def longest_copy(admin, editors):
    path = draft(admin, prose(MAX_COPY, with_figures=True), "draft the longest circular")
    first = call(editors[0], "GET", path, label="download it")["text"]
    second = call(editors[1], "GET", path)["text"]
    save(editors[0], path, 1, first.replace("a year", "a week"), label="change every line")
    merged = save(editors[1], path, 1, "Draft\n" + second, label="merge a stale copy")["text"]
    assert merged == "Draft\n" + second.replace("a year", "a week")
    save(editors[1], path, 1, second.replace("a year", "a day"), 409, "conflict on every line")
    feed = call(editors[1], "GET", path + "/changes?after=1", label="read the feed")
    assert patched(second, feed["patch"]) == merged

    held = "/held/" + save(editors[1], path, 3, prose(MAX_COPY), 202, "rewrite everything")["id"]
    review = call(admin, "GET", held + "/review", label="review that")
    call(admin, "POST", held + "/decision", {"verdict": "keep", "revision": 3}, 204, "accept it")
    assert call(admin, "GET", path)["text"] == review["text_if_kept"]
    return path


server = start()
try:
    admin = log_in("admin")
    editors = [hire(admin, team) for team in TEAMS]
    path = longest_copy(admin, editors)

    saved = call(admin, "GET", path)
    server.kill()
    server.wait()
    server = start()
    assert call(admin, "GET", path) == saved, "a save was lost"
    server.terminate()
    assert server.wait(20) == 0, "the server didn't stop cleanly"
finally:
    server.kill()
