"""Helpers for the scripts that build a large collection on the built server."""
import contextlib
import http.client
import json
import os
import subprocess
from concurrent.futures import ThreadPoolExecutor


class Client:
    def __init__(self, token=None):
        self.token = token
        self.connection = http.client.HTTPConnection("127.0.0.1", int(os.environ["PORT"]), timeout=60)

    def send(self, method, path, body=None):
        headers = {"authorization": f"Bearer {self.token}"} if self.token else {}
        if isinstance(body, dict):
            body, headers["content-type"] = json.dumps(body), "application/json"
        self.connection.request(method, path, body, headers)
        response = self.connection.getresponse()
        return response.status, json.load(response)

    def call(self, method, path, body=None, status=200):
        got, reply = self.send(method, path, body)
        assert got == status, (method, path, got, reply)
        return reply

    def whole_list(self, path):
        entries, cursor = [], ""
        while cursor is not None:
            page = self.call("GET", f"{path}?limit=200&from={cursor}")
            entries += page["items"]
            cursor = page["next"]
        return entries

    def put_format(self, name, risk):
        self.call("PUT", f"/formats/{name}", {"media_type": "application/x-test", "risk": risk})

    def put_converter(self, name, source, target, loses):
        self.call("PUT", f"/converters/{name}", {"from": source, "to": target, "loses": loses})

    def deposit(self):
        return self.call("POST", "/items?name=a&format=wpd&feature=layout&feature=notes", b"x", 201)["id"]


def log_in(name):
    return Client(Client().call("POST", "/login", {"name": name, "password": f"{name} password"})["token"])


def set_up():
    """Registers a small catalog, and admits Ann's library."""
    cora = log_in("cora")
    for name, risk in [("wpd", "obsolete"), ("rtf", "at_risk"), ("odt", "safe")]:
        cora.put_format(name, risk)
    for name, essential in [("layout", False), ("notes", True)]:
        cora.call("PUT", f"/features/{name}", {"essential": essential})
    cora.put_converter("lift", "wpd", "rtf", [])
    cora.put_converter("modern", "rtf", "odt", ["layout"])
    Client().call("POST", "/join", {"name": "ann", "password": "ann password"})
    cora.call("PUT", "/accounts/ann/role", {"role": "library"})


def share_out(jobs, work, clients, token=None):
    """Calls work(client, job) for each job, with that many clients at once."""

    def do_share(first):
        client = Client(token)
        for job in jobs[first::clients]:
            work(client, job)

    with ThreadPoolExecutor(clients) as pool:
        list(pool.map(do_share, range(clients)))


@contextlib.contextmanager
def serving(data):
    """Runs the server, and then stops it by SIGTERM."""
    settings = {"DATA": data, "CURATOR_NAME": "cora", "CURATOR_PASSWORD": "cora password"}
    with open("server.log", "a") as log:
        server = subprocess.Popen(
            [os.environ["PROGRAM"]], env={**os.environ, **settings}, stdout=subprocess.PIPE, stderr=log
        )
    try:
        server.stdout.readline()  # It prints a line once it's ready.
        yield
    finally:
        server.terminate()
        server.wait()
    assert server.returncode == 0, server.returncode
