#!/usr/bin/env python3
"""Times the endangered list of 20,000 items on the built server, as the catalog grows."""
import time

from harness import Client, log_in, serving, set_up, share_out

ITEMS = 20_000
FORMATS = 2000
SAFE_FORMATS = 100


def timed_list():
    """Takes the best of several times, since other scripts run alongside this one."""
    ann, times = Client(anns_token), []
    for _ in range(5):
        started = time.monotonic()
        entries = ann.whole_list("/endangered")
        times.append(time.monotonic() - started)
    return entries, min(times)


def steps_of(entry):
    route = entry["plan"]["route"]
    return [step["converter"] for step in route["steps"]] if route else entry["plan"]["status"]


def mark_layout(cora, entry):
    cora.call("PUT", f"/items/{entry['id']}/features", {"essential": ["layout"]})


def add_format(cora, n):
    cora.put_format(f"m{n}", "safe" if n < SAFE_FORMATS else "obsolete")


def add_converter(cora, n):
    cora.put_converter(f"c{n}", f"m{n}", f"m{n % SAFE_FORMATS}", ["layout"])


def add_converter_to_odt(cora, n):
    cora.put_converter(f"d{n}", f"m{n}", "odt", [])


def add_converter_behind_a_barrier(cora, n):
    hub = f"m{SAFE_FORMATS}"
    if n == SAFE_FORMATS:
        cora.put_converter("barrier", "wpd", hub, ["notes"])
    cora.put_converter(f"e{n}", hub, f"m{n}", [])


with serving("data"):
    set_up()
    coras_token, anns_token = log_in("cora").token, log_in("ann").token
    share_out(range(ITEMS), lambda ann, _: ann.deposit(), 8, anns_token)
    share_out(Client().whole_list("/items")[::100], mark_layout, 8, coras_token)
    before, usual_time = timed_list()
    assert list(map(steps_of, before)) == [["lift", "modern"] if n % 100 else "no_route" for n in range(ITEMS)]

    share_out(range(FORMATS), add_format, 8, coras_token)
    for add in [add_converter, add_converter_to_odt, add_converter_behind_a_barrier]:
        share_out(range(SAFE_FORMATS, FORMATS), add, 8, coras_token)
        after, time_now = timed_list()
        print(f"{add.__name__}: the list took {usual_time:.2f} s, and now {time_now:.2f} s")
        assert after == before
        assert time_now <= 4 * usual_time

    Client(coras_token).put_converter("exact", "wpd", "odt", [])
    assert list(map(steps_of, Client(anns_token).whole_list("/endangered"))) == [["exact"]] * ITEMS
