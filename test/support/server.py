"""Runs the built server, which PROGRAM names, on PORT, with its data in the current folder."""
import contextlib
import copy
import datetime
import http.client
import json
import os
import pathlib
import subprocess
import time


def today():
    return str(datetime.datetime.now(datetime.timezone.utc).date())


@contextlib.contextmanager
def stopwatch(label):
    began = time.monotonic()
    yield
    print(f"{(time.monotonic() - began) * 1000:6.0f} ms  {label}", flush=True)


def timed_restart():
    with stopwatch("restart"):
        return Server()


class Server:
    def __init__(self):
        settings = dict(os.environ, ADMIN_NAME="ada", ADMIN_PASSWORD="ada password")
        self.process = subprocess.Popen([os.environ["PROGRAM"]], env=settings, stdout=subprocess.PIPE)
        assert self.process.stdout.readline(), "the server didn't start"
        self.connection = http.client.HTTPConnection("127.0.0.1", int(os.environ["PORT"]))

    def __enter__(self):
        return self

    def __exit__(self, *_):
        self.process.kill()
        self.process.wait()

    @contextlib.contextmanager
    def another_caller(self):
        """Gives the same server, over a connection of its own."""
        caller = copy.copy(self)
        caller.connection = http.client.HTTPConnection(self.connection.host, self.connection.port)
        with contextlib.closing(caller.connection):
            yield caller

    def call(self, token, method, path, body=None, status=200):
        headers = {"Content-Type": "application/json"}
        if token:
            headers["Authorization"] = f"Bearer {token}"
        self.connection.request(method, path, body and json.dumps(body), headers)
        response = self.connection.getresponse()
        text = response.read()
        assert response.status == status, (method, path, response.status, text)
        return json.loads(text) if text else None

    def timed(self, label, *call, **options):
        with stopwatch(label):
            return self.call(*call, **options)

    def all_items(self, token, path):
        items, cursor = [], ""
        while cursor is not None:
            page = self.call(token, "GET", f"{path}?limit=200&cursor={cursor}")
            items += page["items"]
            cursor = page["next"]
        return items

    def print_peak_memory(self):
        status = pathlib.Path(f"/proc/{self.process.pid}/status").read_text()
        [peak] = [line for line in status.splitlines() if line.startswith("VmHWM")]
        print(peak, flush=True)

    def log_in(self, name):
        return self.call(None, "POST", "/login", {"name": name, "password": f"{name} password"})["token"]

    def hire(self, name, role):
        person = {"name": name, "password": f"{name} password", "role": role}
        self.call(self.log_in("ada"), "POST", "/staff", person, 201)
        return self.log_in(name)
