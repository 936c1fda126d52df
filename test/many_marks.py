#!/usr/bin/env python3
"""Has the built server find that every file of 100 full items is missing."""
import random
import shutil

from harness import Client, log_in, remove_files, serving, set_up, share_out, stored_files, wait_for_marks

ITEMS = 100
NUMBERS = list(range(201))


def deposit_full_item(ann, _):
    item = ann.deposit()
    for _ in NUMBERS[1:]:
        ann.call("POST", f"/items/{item}/files?name=a&parent=0&converter=exact", b"x", 201)


def download(files, readers=1):
    share_out(files, lambda reader, path: reader.call("GET", path, status=503), readers)


def expect_all_marked(ann):
    marks = {entry["id"]: entry["files"] for entry in ann.whole_list("/damaged")}
    assert marks == dict.fromkeys(ids, NUMBERS), f"only {sum(map(len, marks.values()))} files are marked"
    outlooks = [(entry["risk"], entry["plan"]["status"]) for entry in ann.whole_list("/endangered")]
    assert outlooks == [("critical", "no_route")] * ITEMS
    for item in ids:
        ann.call("GET", f"/items/{item}/best?opens=odt", status=406)
    ann.call("PUT", f"/items/{ids[-1]}/files/200", b"x")


with serving("lost"):
    set_up()
    log_in("cora").put_converter("exact", "wpd", "odt", [])
    anns_token = log_in("ann").token
    share_out(range(ITEMS), deposit_full_item, 8, anns_token)
    ids = [entry["id"] for entry in Client().whole_list("/items")]
remove_files(stored_files("lost"))
by_number = [f"/items/{item}/files/{number}" for number in NUMBERS for item in ids]
shuffled = random.Random(1).sample(by_number, len(by_number))

for name, files, readers in [("by_number", by_number, 1), ("shuffled", shuffled, 4)]:
    with serving(shutil.copytree("lost", name)):
        download(files, readers)
        wait_for_marks()
        expect_all_marked(Client(anns_token))

with serving(shutil.copytree("lost", "stopped")):
    download(by_number)
with serving("stopped"):
    expect_all_marked(Client(anns_token))
