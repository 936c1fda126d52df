#!/usr/bin/env python3
"""Fills the built server's memory with items, and has it find that each original is missing."""
import json
import os

from harness import Client, log_in, remove_files, serving, set_up, share_out, stored_files, wait_for_marks

FEATURES = [f"f{n}" for n in range(55)]
NEW_ITEM = "/items?name=a&format=wpd" + "".join(f"&feature={name}" for name in FEATURES)
ids = []


def deposit_until_refused(ann, _):
    while (response := ann.request("POST", NEW_ITEM, b"x")).status == 201:
        ids.append(json.load(response)["id"])
    assert response.status == 507, (response.status, response.read())


os.environ["STET_MEMORY"] = "128M"
with serving("data"):
    set_up()
    cora, anns_token = log_in("cora"), log_in("ann").token
    for name in FEATURES:
        cora.put_feature(name)
    share_out(range(8), deposit_until_refused, 8, anns_token)
    remove_files(stored_files("data"))

    share_out(ids, lambda reader, item: reader.call("GET", f"/items/{item}/files/0", status=503), 1)
    wait_for_marks()
    marked = len(Client(anns_token).whole_list("/damaged"))
    assert marked == len(ids), f"only {marked} of {len(ids)} files are marked"
