#!/usr/bin/env python3
"""Runs the built server on the largest circulars that its limits allow, and prints the times."""
import json
import os
import random
import subprocess
import time
import urllib.error
import urllib.request

MAX_COPY = 200_000
TEAMS = [f"team{n}" for n in range(16)]
random.seed(1)
WORDS = ["".join(random.choices("abcdefghijklmnop", k=random.randint(2, 9))) for _ in range(2000)]
opener = urllib.request.build_opener(urllib.request.ProxyHandler({}))


def start():
    settings = {"ADMIN_NAME": "admin", "ADMIN_PASSWORD": "admin password"}
    server = subprocess.Popen([os.environ["PROGRAM"]], env=os.environ | settings, stdout=subprocess.PIPE)
    assert server.stdout.readline(), "the server didn't start"
    return server


def call(token, method, path, body=None, status=200, label=None):
    headers = {"content-type": "application/json"}
    if token:
        headers["authorization"] = f"Bearer {token}"
    data = None if body is None else json.dumps(body, ensure_ascii=False).encode()
    began = time.monotonic()
    try:
        reply = opener.open(urllib.request.Request(os.environ["URL"] + path, data, headers, method=method))
    except urllib.error.HTTPError as refusal:
        reply = refusal
    text = reply.read()
    if label:
        print(f"{time.monotonic() - began:6.2f} s  {label}", flush=True)
    assert reply.status == status, (label, method, path, reply.status, text[:200])
    return json.loads(text) if text else None


def log_in(name):
    return call(None, "POST", "/login", {"name": name, "password": f"{name} password"})["token"]


def hire(admin, team):
    call(admin, "POST", "/staff", {"name": team, "password": f"{team} password", "role": team}, 201)
    return log_in(team)


def draft(admin, text, label=None):
    body = {"title": "Pay", "teams": TEAMS, "text": text}
    return "/circulars/" + call(admin, "POST", "/circulars", body, 201, label)["id"]


def save(token, path, revision, text, status=200, label=None):
    return call(token, "PUT", path, {"revision": revision, "text": text}, status, label)


def prose(size, with_figures=False):
    """Returns lines of random words, padded to exactly `size` bytes."""
    lines = []
    while True:
        figure = f" ⟦{random.choice(TEAMS)}|{random.randint(1, 99999)}⟧" if with_figures else ""
        line = " ".join(random.choices(WORDS, k=12)) + figure + " a year.\n"
        if len(line.encode()) > size:
            return "".join(lines) + "-" * size
        lines.append(line)
        size -= len(line.encode())


def patched(text, patch):
    data = text.encode()
    for splice in reversed(patch):
        data = data[: splice["at"]] + splice["insert"].encode() + data[splice["at"] + splice["remove"] :]
    return data.decode()


def longest_copy(admin, editors):
    path = draft(admin, prose(MAX_COPY, with_figures=True), "draft the longest circular")
    first = call(editors[0], "GET", path, label="download it")["text"]
    second = call(editors[1], "GET", path)["text"]
    save(editors[0], path, 1, first.replace("a year", "a week"), label="change every line")
    merged = save(editors[1], path, 1, "Draft\n" + second, label="merge a stale copy")["text"]
    assert merged == "Draft\n" + second.replace("a year", "a week")
    save(editors[1], path, 1, second.replace("a year", "a day"), 409, "conflict on every line")
    feed = call(editors[1], "GET", path + "/changes?after=1", label="read the feed")
    assert patched(second, feed["patch"]) == merged

    held = "/held/" + save(editors[1], path, 3, prose(MAX_COPY), 202, "rewrite everything")["id"]
    review = call(admin, "GET", held + "/review", label="review that")
    call(admin, "POST", held + "/decision", {"verdict": "keep", "revision": 3}, 204, "accept it")
    assert call(admin, "GET", path)["text"] == review["text_if_kept"]
    return path


def repetitive_copies(admin, editor):
    for name, pieces in [("lines", ["a\n", "b\n"]), ("words", ["a ", "b "]), ("marks", ".,")]:
        one, other, third = ("".join(random.choices(pieces, k=MAX_COPY))[:MAX_COPY] for _ in range(3))
        path = draft(admin, one)
        assert save(editor, path, 1, other, label=f"shuffle repeated {name}")["text"] == other
        save(editor, path, 1, third, 409, "and from a stale copy")


def largest_circular(admin, editors):
    """Each team fills its own copy with a passage, so the custodians' copy is far over the limit."""
    path = draft(admin, "Pay.\n")
    for team, editor in zip(TEAMS, editors):
        label = "add the last team's passage" if team == TEAMS[-1] else None
        save(editor, path, 1, f"Pay.\n⟦{team}|{prose(MAX_COPY - 20)}⟧", label=label)
    whole = call(admin, "GET", path, label="download the largest circular")
    save(admin, path, whole["revision"], whole["text"].replace("Pay", "Fee"), label="send it back")
    save(admin, path, whole["revision"], whole["text"].replace("year", "week"), label="and edit every line")
    held = "/held/" + save(editors[0], path, 4, "", 202, "strand it all")["id"]
    revision = call(admin, "GET", held + "/review", label="review that")["revision"]
    call(admin, "POST", held + "/decision", {"verdict": "remove", "revision": revision}, 204, "remove it")
    assert call(admin, "GET", path)["text"] == ""


server = start()
try:
    admin = log_in("admin")
    editors = [hire(admin, team) for team in TEAMS]
    path = longest_copy(admin, editors)
    repetitive_copies(admin, editors[0])
    largest_circular(admin, editors)

    saved = call(admin, "GET", path)
    server.kill()
    server.wait()
    server = start()
    assert call(admin, "GET", path) == saved, "a save was lost"
    server.terminate()
    assert server.wait(20) == 0, "the server didn't stop cleanly"
finally:
    server.kill()
