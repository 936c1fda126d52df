#!/usr/bin/env python3
"""What a scene can't show about files that are set aside or repaired, on the built server."""
import contextlib
import glob
import http.client
import json
import os
import shutil
import socket
import subprocess
import time

ADDRESS = ("127.0.0.1", int(os.environ["PORT"]))


def send(method, path, body=None, token=None):
    headers = {"authorization": f"Bearer {token}"} if token else {}
    if isinstance(body, dict):
        body, headers["content-type"] = json.dumps(body), "application/json"
    connection = http.client.HTTPConnection(*ADDRESS, timeout=60)
    connection.request(method, path, body, headers)
    return connection.getresponse()


def call(method, path, body=None, token=None, status=200):
    response = send(method, path, body, token)
    assert response.status == status, (method, path, response.status, response.read(500))
    return json.load(response)


def log_in(name):
    return call("POST", "/login", {"name": name, "password": f"{name} password"})["token"]


def with_server(data, check):
    settings = {"DATA": data, "CURATOR_NAME": "cora", "CURATOR_PASSWORD": "cora password"}
    with open("server.log", "a") as log:
        server = subprocess.Popen(
            [os.environ["PROGRAM"]], env={**os.environ, **settings}, stdout=subprocess.PIPE, stderr=log
        )
    try:
        server.stdout.readline()  # It prints a line once it's ready.
        check()
    finally:
        server.terminate()
        server.wait()


def hang_up_partway(path):
    with socket.socket() as reader:
        reader.setsockopt(socket.SOL_SOCKET, socket.SO_RCVBUF, 4096)  # so that the server has to wait
        reader.connect(ADDRESS)
        reader.sendall(f"GET {path} HTTP/1.1\r\nhost: 127.0.0.1\r\n\r\n".encode())
        assert reader.recv(1000).startswith(b"HTTP/1.1 200")


def change_stored_byte(data, at):
    [stored] = glob.glob(f"{data}/blobs/[!-]*")
    with open(stored, "r+b") as file:
        changed = os.pread(file.fileno(), 1, at)[0] ^ 1
        os.pwrite(file.fileno(), bytes([changed]), at)


def expect_download_to_break_off(path):
    download = send("GET", path)
    assert download.status == 200
    try:
        download.read()
        assert False, "the download didn't break off"
    except (http.client.IncompleteRead, ConnectionResetError):
        time.sleep(1)


def broken_downloads():
    cora = log_in("cora")
    call("PUT", "/formats/odt", {"media_type": "application/x-test", "risk": "safe"}, cora)
    created = call("POST", "/items?name=b&format=odt", os.urandom(8_000_000), cora, 201)
    item = f"/items/{created['id']}"
    hang_up_partway(f"{item}/files/0")
    time.sleep(1)
    assert call("GET", item) == created

    change_stored_byte("new", 4_000_000)
    expect_download_to_break_off(f"{item}/files/0")
    assert call("GET", item)["files"][0]["damaged"]
    assert [entry["files"] for entry in call("GET", "/damaged", token=cora)["items"]] == [[0]]
    assert [entry["risk"] for entry in call("GET", "/endangered", token=cora)["items"]] == ["critical"]


def repair_during_a_download():
    cora, backup = log_in("cora"), os.urandom(64_000_000)
    call("PUT", "/formats/odt", {"media_type": "application/x-test", "risk": "safe"}, cora)
    ann = call("POST", "/join", {"name": "ann", "password": "ann password"})["token"]
    call("PUT", "/accounts/ann/role", {"role": "library"}, cora)
    created = call("POST", "/items?name=b&format=odt", backup, ann, 201)
    item = f"/items/{created['id']}"
    change_stored_byte("repaired", 63_999_000)

    paused = send("GET", f"{item}/files/0")
    assert paused.read(1000) == backup[:1000]
    expect_download_to_break_off(f"{item}/files/0")
    assert call("GET", item)["files"][0]["damaged"]
    assert [entry["risk"] for entry in call("GET", "/endangered", token=ann)["items"]] == ["critical"]
    assert call("PUT", f"{item}/files/0", backup, ann) == created

    with contextlib.suppress(http.client.IncompleteRead, ConnectionResetError):
        assert paused.read() == backup[1000:]  # It may break off, but mustn't end with bad bytes.
    time.sleep(1)
    assert call("GET", item) == created
    assert call("GET", f"{item}/plan", token=ann)["status"] == "safe"
    assert send("GET", f"{item}/files/0").read() == backup


def withdrawal_after_upgrade():
    ann = log_in("ann")
    item = "/items/" + call("GET", "/items")["items"][0]["id"]
    before = call("GET", item)
    shown = call("PUT", f"{item}/files/1/withdrawal", {"reason": "botched"}, ann)
    assert shown["files"][2]["withdrawn"]["by"] == before["library"]
    assert call("DELETE", f"{item}/files/1/withdrawal", token=ann) == before


with_server("new", broken_downloads)
with_server("repaired", repair_during_a_download)
shutil.copytree(os.path.join(os.path.dirname(__file__), "../src/before_set_aside/data"), "earlier")
with_server("earlier", withdrawal_after_upgrade)
