#!/usr/bin/env python3
"""Runs the largest file, item, list and password, and a long route, through the built server."""
import hashlib
import os
import time

from harness import (
    Client, change_stored_byte, log_in, mark_by_broken_download, remove_files, serving, stored_files, wait_for_marks,
)

MAX_FILE_BYTES = 1 << 30
MAX_PASSWORD_BYTES = 4096
MAX_COPIES = 200
MAX_REASON_BYTES = 500
FEATURES = [f"{n:064}" for n in range(950)]  # as many of the longest names as fit in a request
CHAIN_LENGTH = 1000


def sha256_of(blocks):
    digest = hashlib.sha256()
    for block in blocks:
        digest.update(block)
    return digest.hexdigest()


def sha256_of_download(path):
    response = cora.send("GET", path)
    return sha256_of(iter(lambda: response.read(1 << 20), b""))


def expect_too_large(method, path):
    """The body is never sent, so this takes a connection of its own."""
    Client(cora.token).send(method, path, b"", 413, length=MAX_FILE_BYTES + 1)


def largest_file():
    cora.put_format("raw", "safe")
    blocks = [os.urandom(1 << 20)] * (MAX_FILE_BYTES >> 20)
    path = "/items?name=scan&format=raw"
    item = cora.call("POST", path, blocks, 201, length=MAX_FILE_BYTES)
    original, sent = f"/items/{item['id']}/files/0", sha256_of(blocks)
    assert item["files"][0]["sha256"] == sent and sha256_of_download(original) == sent
    expect_too_large("POST", path)

    change_stored_byte("data", MAX_FILE_BYTES - 1)
    mark_by_broken_download(original)
    cora.call("DELETE", f"{original}/damage")

    mark_by_broken_download(original)
    expect_too_large("PUT", original)
    assert cora.call("PUT", original, blocks, length=MAX_FILE_BYTES) == item
    assert sha256_of_download(original) == sent


def fullest_item():
    for name in FEATURES:
        cora.put_feature(name)
    cora.put_format("old", "obsolete")
    cora.put_format("thin", "safe")
    cora.put_converter("strip", "old", "thin", FEATURES[1:])
    cora.put_converter("resave", "thin", "thin", FEATURES[:1])

    others = stored_files("data")
    item = "/items/" + cora.call("POST", "/items?name=a&format=old", b"x", 201)["id"]
    cora.call("POST", f"{item}/files?name=a&parent=0&converter=strip", b"x", 201)
    for parent in range(1, MAX_COPIES):
        cora.call("POST", f"{item}/files?name=a&parent={parent}&converter=resave", b"x", 201)
    refusal = cora.call("POST", f"{item}/files?name=a&parent=0&converter=strip", b"x", 409)
    assert refusal["error"] == "too_many_copies"

    shown = cora.call("PUT", f"{item}/features", {"essential": FEATURES})
    assert shown["files"][MAX_COPIES]["lost"] == FEATURES
    assert cora.call("GET", item) == shown
    assert cora.call("GET", f"{item}/best?opens=thin", status=307)["number"] == 1
    assert cora.call("GET", f"{item}/plan")["status"] == "no_route"
    set_everything_aside(item, stored_files("data") - others)
    assert cora.call("GET", item) == shown
    repair_everything(item)
    assert cora.call("GET", item) == shown


def set_everything_aside(item, stored):
    numbers = list(range(MAX_COPIES + 1))
    reason = {"reason": "x" * MAX_REASON_BYTES}
    for number in numbers[1:]:  # Each reply is 13 MB, so they aren't parsed.
        cora.send("PUT", f"{item}/files/{number}/withdrawal", reason).read()
    remove_files(stored)
    for number in numbers:
        cora.call("GET", f"{item}/files/{number}", status=503)
    wait_for_marks()
    assert [entry["files"] for entry in cora.call("GET", "/damaged")["items"]] == [numbers]
    assert [entry["risk"] for entry in cora.call("GET", "/endangered")["items"]] == ["critical"]
    cora.call("GET", f"{item}/best?opens=old&opens=thin", status=406)

    for number in numbers[1:]:
        cora.send("DELETE", f"{item}/files/{number}/withdrawal").read()
    for number in numbers:
        cora.send("DELETE", f"{item}/files/{number}/damage").read()


def repair_everything(item):
    files = [f"{item}/files/{number}" for number in range(MAX_COPIES + 1)]
    for path in files:  # Their marks have been cleared, but they're still missing.
        cora.call("GET", path, status=503)
    wait_for_marks()
    for path in files:
        cora.send("PUT", path, b"x").read()
    for path in files:
        assert cora.send("GET", path).read() == b"x"


def long_route():
    steps = [f"step-{n:04}" for n in range(CHAIN_LENGTH)]
    for n in range(CHAIN_LENGTH + 1):
        cora.put_format(f"v{n}", "safe" if n == CHAIN_LENGTH else "obsolete")
    for n, name in enumerate(steps):
        cora.put_converter(name, f"v{n}", f"v{n + 1}", [])

    item = "/items/" + cora.call("POST", "/items?name=a&format=v0", b"x", 201)["id"]
    plan = cora.call("GET", f"{item}/plan")
    assert [step["converter"] for step in plan["route"]["steps"]] == steps
    assert cora.call("GET", "/endangered")["items"][-1]["plan"] == plan

    # Each of these plans searches the whole chain, so their page ends early.
    for _ in range(200):
        cora.call("POST", "/items?name=a&format=v0", b"x", 201)
    page = cora.call("GET", "/endangered?limit=200")
    assert 1 <= len(page["items"]) <= 50, len(page["items"])
    assert page["next"] == page["items"][-1]["id"]


def longest_list():
    item = "/items/" + cora.call("POST", "/items?name=a&format=old", b"x", 201)["id"]
    cora.call("PUT", f"{item}/features", {"features": FEATURES[1:], "essential": []})
    later = [f"z{name[1:]}" for name in FEATURES]
    for name in later:
        cora.put_feature(name)

    shown = cora.call("PUT", f"{item}/features", {"essential": later})
    assert shown["features"] == FEATURES[1:] + later and shown["essential"] == later
    assert cora.call("GET", f"{item}/plan")["route"]["preserves"] == later
    refusal = cora.call("PUT", "/features/" + "a" * 4000, {"essential": False}, 400)
    assert refusal["error"] == "bad_name"


def longest_password():
    password = "x" * MAX_PASSWORD_BYTES
    cora.call("POST", "/password", {"password": "cora password", "new_password": password + "x"}, 400)
    cora.call("POST", "/password", {"password": "cora password", "new_password": password})
    cora.call("GET", "/endangered", status=401)
    Client().call("POST", "/login", {"name": "cora", "password": password})


with serving("data"):
    cora = log_in("cora")
    for check in [largest_file, fullest_item, long_route, longest_list, longest_password]:
        started = time.monotonic()
        check()
        print(f"{check.__name__}: {time.monotonic() - started:.1f} s")
