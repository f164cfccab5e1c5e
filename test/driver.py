"""Starts the built server and calls it, for the scripts in test/ and slow/."""
import json
import os
import random
import subprocess
import time
import urllib.error
import urllib.request

MAX_COPY = 200_000
TEAMS = [f"team{n}" for n in range(16)]
ROLES = {}  # by token
random.seed(1)
WORDS = ["".join(random.choices("abcdefghijklmnop", k=random.randint(2, 9))) for _ in range(2000)]
opener = urllib.request.build_opener(urllib.request.ProxyHandler({}))


def start():
    settings = {"ADMIN_NAME": "admin", "ADMIN_PASSWORD": "admin password"}
    server = subprocess.Popen([os.environ["PROGRAM"]], env=os.environ | settings, stdout=subprocess.PIPE)
    assert server.stdout.readline(), "the server didn't start"
    return server


def call(token, method, path, body=None, status=200, label=None):
    headers = {"content-type": "application/json"}
    if token:
        headers["authorization"] = f"Bearer {token}"
    data = None if body is None else json.dumps(body, ensure_ascii=False).encode()
    began = time.monotonic()
    try:
        reply = opener.open(urllib.request.Request(os.environ["URL"] + path, data, headers, method=method))
    except urllib.error.HTTPError as refusal:
        reply = refusal
    text = reply.read()
    if label:
        print(f"{time.monotonic() - began:6.2f} s  {label}", flush=True)
    assert reply.status == status, (label, method, path, reply.status, text[:200])
    return json.loads(text) if text else None


def log_in(name):
    token = call(None, "POST", "/login", {"name": name, "password": f"{name} password"})["token"]
    ROLES[token] = name if name in TEAMS else "custodian"
    return token


def hire(admin, team):
    call(admin, "POST", "/staff", {"name": team, "password": f"{team} password", "role": team}, 201)
    return log_in(team)


def draft(admin, text, label=None):
    body = {"title": "Pay", "teams": TEAMS, "text": text}
    return "/circulars/" + call(admin, "POST", "/circulars", body, 201, label)["id"]


def save(token, path, revision, text, status=200, label=None):
    return call(token, "PUT", path, {"revision": revision, "role": ROLES[token], "text": text}, status, label)


def prose(size, with_figures=False):
    """Returns lines of random words, padded to exactly `size` bytes."""
    lines = []
    while True:
        figure = f" ⟦{random.choice(TEAMS)}|{random.randint(1, 99999)}⟧" if with_figures else ""
        line = " ".join(random.choices(WORDS, k=12)) + figure + " a year.\n"
        if len(line.encode()) > size:
            return "".join(lines) + "-" * size
        lines.append(line)
        size -= len(line.encode())
