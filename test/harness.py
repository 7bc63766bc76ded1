"""Runs the built server for the Python scripts, and calls it as the desk or as a feed.

The program's path has to be in PROGRAM, and a free port in PORT and URL, as `stet test --scripts` sets them.
"""
import http.cookiejar
import json
import os
import pathlib
import subprocess
import tempfile
import time
import urllib.error
import urllib.request
from collections import Counter
from concurrent.futures import ThreadPoolExecutor

URL = os.environ["URL"]
DESK = {"name": "desk", "password": "a long password"}
direct = urllib.request.ProxyHandler({})
desk = urllib.request.build_opener(direct, urllib.request.HTTPCookieProcessor(http.cookiejar.CookieJar()))
feed = urllib.request.build_opener(direct)


class Server:
    """Inside a `with`, the server runs on data of its own, the desk is logged in, and `key` is a feed's."""

    def __init__(self, memory="1G"):
        """By default it has the memory that README.md advises."""
        self.memory = memory

    def __enter__(self):
        self.folder = tempfile.TemporaryDirectory(dir=os.getcwd())
        self.data = pathlib.Path(self.folder.name, "data")
        self.start()
        try:
            call("POST", "/login", DESK)
            self.key = call("POST", "/feed-keys", {"label": "wire"})["key"]
        except BaseException:
            self.__exit__()
            raise
        return self

    def __exit__(self, *_):
        self.kill()
        self.folder.cleanup()

    def start(self):
        """Starts the program on the folder `data`, and waits until it says that it's ready."""
        env = dict(os.environ, DATA=str(self.data), STET_MEMORY=self.memory)
        env.update(DESK_NAME=DESK["name"], DESK_PASSWORD=DESK["password"])
        self.process = subprocess.Popen([os.environ["PROGRAM"]], env=env, stdout=subprocess.PIPE)
        assert self.process.stdout.readline(), "the server didn't start"

    def kill(self):
        self.process.kill()
        self.process.wait()

    def stop(self):
        """Sends SIGTERM, and waits until the program has ended."""
        self.process.terminate()
        assert self.process.wait(30) == 0, "the server didn't stop cleanly"


def send(client, method, path, data=None, headers={}):
    began = time.monotonic()
    reply = client.open(urllib.request.Request(URL + path, data, headers, method=method), timeout=60)
    if (seconds := time.monotonic() - began) > 0.05:
        print(f"{seconds:5.2f} s  {method} {path[:60]}")
    return reply


def call(method, path, body=None):
    """Calls a JSON route as the desk."""
    data = None if body is None else json.dumps(body, ensure_ascii=False).encode()
    return json.loads(send(desk, method, path, data, {"content-type": "application/json"}).read() or "null")


def form_for(key, headlines):
    """Returns the body and the headers of an upload."""
    parts = [
        ('name="source"', "wire"),
        ('name="time"', "2027-01-07T09:30:00Z"),
        ('name="file"; filename="batch.txt"', "\n".join(headlines)),
    ]
    form = "".join(f"--==\r\ncontent-disposition: form-data; {head}\r\n\r\n{body}\r\n" for head, body in parts)
    headers = {"authorization": f"Bearer {key}", "content-type": 'multipart/form-data; boundary="=="'}
    return f"{form}--==--\r\n".encode(), headers


def upload(key, headlines):
    """Uploads a batch, and returns its id."""
    return json.load(send(feed, "POST", "/batches", *form_for(key, headlines)))["id"]


def stored(batch_id):
    """Returns all of a batch's headlines."""
    headlines, cursor = [], ""
    while cursor is not None:
        page = call("GET", f"/batches/{batch_id}?limit=1000&from={cursor}")
        headlines += page["headlines"]
        cursor = page["next"]
    return headlines


def set_symbols(securities):
    symbols = [{"name": name, "security": security, "common_word": False} for name, security in securities.items()]
    call("PUT", "/symbols", {"symbols": symbols})


def batch_ids():
    return {batch["id"] for batch in call("GET", "/batches?limit=1000")["batches"]}


def burst(forms):
    """Sends the forms at once, and returns their statuses. Each 201 has to add a batch, and nothing else may."""

    def send_form(form):
        try:
            reply = feed.open(urllib.request.Request(URL + "/batches", *form), timeout=120)
            return reply.status, json.load(reply)["id"]
        except urllib.error.HTTPError as refusal:
            return refusal.status, None

    before, began = batch_ids(), time.monotonic()
    with ThreadPoolExecutor(len(forms)) as feeds:
        statuses, ids = zip(*feeds.map(send_form, forms))
    print(f"{time.monotonic() - began:5.2f} s  {len(forms)} at once: {dict(Counter(statuses))}")
    assert set(statuses) <= {201, 503}, Counter(statuses)
    assert sorted(batch_ids() - before) == sorted(filter(None, ids))
    return statuses
