#!/usr/bin/env python3
"""Fills the built server's memory with items, and has it find that each original is missing."""
import glob
import os
import time

from collection import Client, log_in, serving, set_up, share_out

FEATURES = [f"f{n}" for n in range(55)]
NEW_ITEM = "/items?name=a&format=wpd" + "".join(f"&feature={name}" for name in FEATURES)
ids = []


def deposit_until_refused(ann, _):
    while (reply := ann.send("POST", NEW_ITEM, b"x"))[0] == 201:
        ids.append(reply[1]["id"])
    assert reply[0] == 507, reply


os.environ["STET_MEMORY"] = "128M"
with serving("data"):
    set_up()
    cora, anns_token = log_in("cora"), log_in("ann").token
    for name in FEATURES:
        cora.call("PUT", f"/features/{name}", {"essential": False})
    share_out(range(8), deposit_until_refused, 8, anns_token)
    for stored in glob.glob("data/blobs/[!-]*"):
        os.remove(stored)

    share_out(ids, lambda reader, item: reader.call("GET", f"/items/{item}/files/0", status=503), 1)
    time.sleep(1)
    marked = len(Client(anns_token).whole_list("/damaged"))
    assert marked == len(ids), f"only {marked} of {len(ids)} files are marked"
