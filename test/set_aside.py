#!/usr/bin/env python3
"""What a scene can't show about files that are set aside or repaired, on the built server."""
import contextlib
import http.client
import os
import shutil
import socket

from harness import (
    ADDRESS, Client, change_stored_byte, log_in, mark_by_broken_download, serving, set_up, wait_for_marks,
)


def hang_up_partway(path):
    with socket.socket() as reader:
        reader.setsockopt(socket.SOL_SOCKET, socket.SO_RCVBUF, 4096)  # so that the server has to wait
        reader.connect(ADDRESS)
        reader.sendall(f"GET {path} HTTP/1.1\r\nhost: 127.0.0.1\r\n\r\n".encode())
        assert reader.recv(1000).startswith(b"HTTP/1.1 200")


def broken_downloads():
    set_up()
    cora, reader = log_in("cora"), Client()
    created = cora.call("POST", "/items?name=b&format=odt", os.urandom(8_000_000), 201)
    item = f"/items/{created['id']}"
    hang_up_partway(f"{item}/files/0")
    wait_for_marks()
    assert reader.call("GET", item) == created

    change_stored_byte("new", 4_000_000)
    mark_by_broken_download(f"{item}/files/0")
    assert reader.call("GET", item)["files"][0]["damaged"]
    assert [entry["files"] for entry in cora.call("GET", "/damaged")["items"]] == [[0]]
    assert [entry["risk"] for entry in cora.call("GET", "/endangered")["items"]] == ["critical"]


def repair_during_a_download():
    set_up()
    ann, reader, backup = log_in("ann"), Client(), os.urandom(64_000_000)
    created = ann.call("POST", "/items?name=b&format=odt", backup, 201)
    item = f"/items/{created['id']}"
    change_stored_byte("repaired", 63_999_000)

    paused = Client().send("GET", f"{item}/files/0")
    assert paused.read(1000) == backup[:1000]
    mark_by_broken_download(f"{item}/files/0")
    assert reader.call("GET", item)["files"][0]["damaged"]
    assert [entry["risk"] for entry in ann.call("GET", "/endangered")["items"]] == ["critical"]
    assert ann.call("PUT", f"{item}/files/0", backup) == created

    with contextlib.suppress(http.client.IncompleteRead, ConnectionResetError):
        assert paused.read() == backup[1000:]  # It may break off, but mustn't end with bad bytes.
    wait_for_marks()
    assert reader.call("GET", item) == created
    assert ann.call("GET", f"{item}/plan")["status"] == "safe"
    assert reader.send("GET", f"{item}/files/0").read() == backup


def withdrawal_after_upgrade():
    ann, reader = log_in("ann"), Client()
    item = "/items/" + reader.call("GET", "/items")["items"][0]["id"]
    before = reader.call("GET", item)
    shown = ann.call("PUT", f"{item}/files/1/withdrawal", {"reason": "botched"})
    assert shown["files"][2]["withdrawn"]["by"] == before["library"]
    assert ann.call("DELETE", f"{item}/files/1/withdrawal") == before


with serving("new"):
    broken_downloads()
with serving("repaired"):
    repair_during_a_download()
with serving(shutil.copytree(os.path.join(os.path.dirname(__file__), "../src/before_set_aside/data"), "earlier")):
    withdrawal_after_upgrade()
