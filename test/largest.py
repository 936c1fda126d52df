#!/usr/bin/env python3
"""Runs the largest file, item, list and password, and a long route, through the built server."""
import contextlib
import glob
import hashlib
import http.client
import json
import os
import subprocess
import time

MAX_FILE_BYTES = 1 << 30
MAX_PASSWORD_BYTES = 4096
MAX_COPIES = 200
MAX_REASON_BYTES = 500
FEATURES = [f"{n:064}" for n in range(950)]  # as many of the longest names as fit in a request
CHAIN_LENGTH = 1000
CURATOR = {"name": "cora", "password": "a long password"}

connection = http.client.HTTPConnection("127.0.0.1", int(os.environ["PORT"]), timeout=120)
headers = {}


def send(method, path, status, body=None, extra_headers={}):
    connection.request(method, path, body, {**headers, **extra_headers})
    response = connection.getresponse()
    assert response.status == status, (method, path, response.status, response.read(500))
    return response


def call(method, path, status=200, body=None):
    if isinstance(body, dict):
        return json.load(send(method, path, status, json.dumps(body), {"content-type": "application/json"}))
    return json.load(send(method, path, status, body))


def put_format(name, risk):
    call("PUT", f"/formats/{name}", body={"media_type": "application/x-test", "risk": risk})


def put_converter(name, source, target, loses):
    call("PUT", f"/converters/{name}", body={"from": source, "to": target, "loses": loses})


def stored_files():
    return set(glob.glob("data/blobs/[!-]*"))


def sha256_of(blocks):
    digest = hashlib.sha256()
    for block in blocks:
        digest.update(block)
    return digest.hexdigest()


def sha256_of_download(path):
    response = send("GET", path, 200)
    return sha256_of(iter(lambda: response.read(1 << 20), b""))


def mark_by_download(path):
    response = send("GET", path, 200)
    with contextlib.suppress(ConnectionResetError):
        while response.read(1 << 20):
            pass
    assert response.length > 0, "the download didn't break off"
    connection.close()
    time.sleep(1)


def largest_file():
    put_format("raw", "safe")
    blocks = [os.urandom(1 << 20)] * (MAX_FILE_BYTES >> 20)
    path = "/items?name=scan&format=raw"
    item = json.load(send("POST", path, 201, blocks, {"content-length": MAX_FILE_BYTES}))
    original, sent = f"/items/{item['id']}/files/0", sha256_of(blocks)
    assert item["files"][0]["sha256"] == sent and sha256_of_download(original) == sent

    send("POST", path, 413, b"", {"content-length": MAX_FILE_BYTES + 1})
    connection.close()

    [stored] = stored_files()
    with open(stored, "r+b") as file:
        changed = os.pread(file.fileno(), 1, MAX_FILE_BYTES - 1)[0] ^ 1
        os.pwrite(file.fileno(), bytes([changed]), MAX_FILE_BYTES - 1)
    mark_by_download(original)
    call("DELETE", f"{original}/damage")

    mark_by_download(original)
    send("PUT", original, 413, b"", {"content-length": MAX_FILE_BYTES + 1})
    connection.close()
    assert json.load(send("PUT", original, 200, blocks, {"content-length": MAX_FILE_BYTES})) == item
    assert sha256_of_download(original) == sent


def fullest_item():
    for name in FEATURES:
        call("PUT", f"/features/{name}", body={"essential": False})
    put_format("old", "obsolete")
    put_format("thin", "safe")
    put_converter("strip", "old", "thin", FEATURES[1:])
    put_converter("resave", "thin", "thin", FEATURES[:1])

    others = stored_files()
    item = "/items/" + call("POST", "/items?name=a&format=old", 201, b"x")["id"]
    call("POST", f"{item}/files?name=a&parent=0&converter=strip", 201, b"x")
    for parent in range(1, MAX_COPIES):
        call("POST", f"{item}/files?name=a&parent={parent}&converter=resave", 201, b"x")
    refusal = call("POST", f"{item}/files?name=a&parent=0&converter=strip", 409, b"x")
    assert refusal["error"] == "too_many_copies"

    shown = call("PUT", f"{item}/features", body={"essential": FEATURES})
    assert shown["files"][MAX_COPIES]["lost"] == FEATURES
    assert call("GET", item) == shown
    assert call("GET", f"{item}/best?opens=thin", 307)["number"] == 1
    assert call("GET", f"{item}/plan")["status"] == "no_route"
    set_everything_aside(item, stored_files() - others)
    assert call("GET", item) == shown
    repair_everything(item)
    assert call("GET", item) == shown


def set_everything_aside(item, stored):
    numbers = list(range(MAX_COPIES + 1))
    reason = json.dumps({"reason": "x" * MAX_REASON_BYTES})
    for number in numbers[1:]:  # Each reply is 13 MB, so they aren't parsed.
        send("PUT", f"{item}/files/{number}/withdrawal", 200, reason, {"content-type": "application/json"}).read()
    for path in stored:
        os.remove(path)
    for number in numbers:
        call("GET", f"{item}/files/{number}", 503)
    time.sleep(1)
    assert [entry["files"] for entry in call("GET", "/damaged")["items"]] == [numbers]
    assert [entry["risk"] for entry in call("GET", "/endangered")["items"]] == ["critical"]
    call("GET", f"{item}/best?opens=old&opens=thin", 406)

    for number in numbers[1:]:
        send("DELETE", f"{item}/files/{number}/withdrawal", 200).read()
    for number in numbers:
        send("DELETE", f"{item}/files/{number}/damage", 200).read()


def repair_everything(item):
    files = [f"{item}/files/{number}" for number in range(MAX_COPIES + 1)]
    for path in files:  # Their marks have been cleared, but they're still missing.
        call("GET", path, 503)
    time.sleep(1)
    for path in files:
        send("PUT", path, 200, b"x").read()
    for path in files:
        assert send("GET", path, 200).read() == b"x"


def long_route():
    steps = [f"step-{n:04}" for n in range(CHAIN_LENGTH)]
    for n in range(CHAIN_LENGTH + 1):
        put_format(f"v{n}", "safe" if n == CHAIN_LENGTH else "obsolete")
    for n, name in enumerate(steps):
        put_converter(name, f"v{n}", f"v{n + 1}", [])

    item = "/items/" + call("POST", "/items?name=a&format=v0", 201, b"x")["id"]
    plan = call("GET", f"{item}/plan")
    assert [step["converter"] for step in plan["route"]["steps"]] == steps
    assert call("GET", "/endangered")["items"][-1]["plan"] == plan

    # Each of these plans searches the whole chain, so their page ends early.
    for _ in range(200):
        call("POST", "/items?name=a&format=v0", 201, b"x")
    page = call("GET", "/endangered?limit=200")
    assert 1 <= len(page["items"]) <= 50, len(page["items"])
    assert page["next"] == page["items"][-1]["id"]


def longest_list():
    item = "/items/" + call("POST", "/items?name=a&format=old", 201, b"x")["id"]
    call("PUT", f"{item}/features", body={"features": FEATURES[1:], "essential": []})
    later = [f"z{name[1:]}" for name in FEATURES]
    for name in later:
        call("PUT", f"/features/{name}", body={"essential": False})

    shown = call("PUT", f"{item}/features", body={"essential": later})
    assert shown["features"] == FEATURES[1:] + later and shown["essential"] == later
    assert call("GET", f"{item}/plan")["route"]["preserves"] == later
    refusal = call("PUT", "/features/" + "a" * 4000, 400, {"essential": False})
    assert refusal["error"] == "bad_name"


def longest_password():
    password = "x" * MAX_PASSWORD_BYTES
    call("POST", "/password", 400, {"password": CURATOR["password"], "new_password": password + "x"})
    call("POST", "/password", body={"password": CURATOR["password"], "new_password": password})
    call("GET", "/endangered", 401)
    del headers["authorization"]
    call("POST", "/login", body={**CURATOR, "password": password})


settings = {"DATA": "data", "CURATOR_NAME": CURATOR["name"], "CURATOR_PASSWORD": CURATOR["password"]}
with open("server.log", "w") as log:
    server = subprocess.Popen(
        [os.environ["PROGRAM"]], env={**os.environ, **settings}, stdout=subprocess.PIPE, stderr=log
    )
try:
    server.stdout.readline()  # It prints a line once it's ready.
    headers["authorization"] = "Bearer " + call("POST", "/login", body=CURATOR)["token"]
    for check in [largest_file, fullest_item, long_route, longest_list, longest_password]:
        started = time.monotonic()
        check()
        print(f"{check.__name__}: {time.monotonic() - started:.1f} s")
finally:
    server.terminate()
    server.wait()
