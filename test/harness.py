"""What the Python scripts share: a client, a way to run the built server, and its stored files."""
import contextlib
import glob
import http.client
import json
import os
import subprocess
import time
from concurrent.futures import ThreadPoolExecutor

ADDRESS = ("127.0.0.1", int(os.environ["PORT"]))


class Client:
    """One connection, whose every response has to be read before the next request."""

    def __init__(self, token=None):
        self.token = token
        self.connection = http.client.HTTPConnection(*ADDRESS, timeout=120)

    def request(self, method, path, body=None, length=None):
        """Returns the response, unread. A dict is sent as JSON."""
        headers = {"authorization": f"Bearer {self.token}"} if self.token else {}
        if isinstance(body, dict):
            body, headers["content-type"] = json.dumps(body), "application/json"
        if length is not None:
            headers["content-length"] = length
        self.connection.request(method, path, body, headers)
        return self.connection.getresponse()

    def send(self, method, path, body=None, status=200, length=None):
        """Returns the response, unread, which has to have this status."""
        response = self.request(method, path, body, length)
        assert response.status == status, (method, path, response.status, response.read(500))
        return response

    def call(self, method, path, body=None, status=200, length=None):
        """Returns the response's JSON."""
        return json.load(self.send(method, path, body, status, length))

    def whole_list(self, path):
        entries, cursor = [], ""
        while cursor is not None:
            page = self.call("GET", f"{path}?limit=200&from={cursor}")
            entries += page["items"]
            cursor = page["next"]
        return entries

    def put_format(self, name, risk):
        self.call("PUT", f"/formats/{name}", {"media_type": "application/x-test", "risk": risk})

    def put_feature(self, name, essential=False):
        self.call("PUT", f"/features/{name}", {"essential": essential})

    def put_converter(self, name, source, target, loses):
        self.call("PUT", f"/converters/{name}", {"from": source, "to": target, "loses": loses})

    def deposit(self):
        return self.call("POST", "/items?name=a&format=wpd&feature=layout&feature=notes", b"x", 201)["id"]


def log_in(name):
    return Client(Client().call("POST", "/login", {"name": name, "password": f"{name} password"})["token"])


def set_up():
    """Registers a small catalog, and admits Ann's library."""
    cora = log_in("cora")
    for name, risk in [("wpd", "obsolete"), ("rtf", "at_risk"), ("odt", "safe")]:
        cora.put_format(name, risk)
    for name, essential in [("layout", False), ("notes", True)]:
        cora.put_feature(name, essential)
    cora.put_converter("lift", "wpd", "rtf", [])
    cora.put_converter("modern", "rtf", "odt", ["layout"])
    Client().call("POST", "/join", {"name": "ann", "password": "ann password"})
    cora.call("PUT", "/accounts/ann/role", {"role": "library"})


def share_out(jobs, work, clients, token=None):
    """Calls work(client, job) for each job, with that many clients at once."""

    def do_share(first):
        client = Client(token)
        for job in jobs[first::clients]:
            work(client, job)

    with ThreadPoolExecutor(clients) as pool:
        list(pool.map(do_share, range(clients)))


@contextlib.contextmanager
def serving(data):
    """Runs the server, and then stops it by SIGTERM."""
    settings = {"DATA": data, "CURATOR_NAME": "cora", "CURATOR_PASSWORD": "cora password"}
    with open("server.log", "a") as log:
        server = subprocess.Popen(
            [os.environ["PROGRAM"]], env={**os.environ, **settings}, stdout=subprocess.PIPE, stderr=log
        )
    try:
        server.stdout.readline()  # It prints a line once it's ready.
        yield
    finally:
        server.terminate()
        server.wait()
    assert server.returncode == 0, server.returncode


def stored_files(data):
    """The names that begin with a dash are the store's own bookkeeping."""
    return set(glob.glob(f"{data}/blobs/[!-]*"))


def remove_files(paths):
    for path in paths:
        os.remove(path)


def change_stored_byte(data, at):
    """Changes a byte of the only file that's stored."""
    [stored] = stored_files(data)
    with open(stored, "r+b") as file:
        changed = os.pread(file.fileno(), 1, at)[0] ^ 1
        os.pwrite(file.fileno(), bytes([changed]), at)


def wait_for_marks():
    """A download that finds a file damaged or missing has a second to mark it."""
    time.sleep(1)


def mark_by_broken_download(path):
    download = Client().send("GET", path)
    with contextlib.suppress(ConnectionResetError):
        while download.read(1 << 20):
            pass
    assert download.length > 0, "the download didn't break off"
    wait_for_marks()
