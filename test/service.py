"""Starts the built program, and calls it. PROGRAM, PORT and DATABASE_URL have to be set."""
import contextlib
import http.client
import json
import os
import socket
import subprocess
import sys
import threading
import time
from concurrent.futures import ThreadPoolExecutor
from fractions import Fraction

PORT = int(os.environ["PORT"])
TOKEN = "the-painters-token-for-tests"

# Python limits the digits that it converts, and shares may have more.
if hasattr(sys, "set_int_max_str_digits"):
    sys.set_int_max_str_digits(0)


@contextlib.contextmanager
def running(port=PORT):
    """Runs a copy of the server, and kills it afterward."""
    settings = {**os.environ, "PORT": str(port), "PAINTER_TOKEN": TOKEN}
    server = subprocess.Popen([os.environ["PROGRAM"]], env=settings)
    try:
        while True:
            assert server.poll() is None, "the server didn't start"
            try:
                socket.create_connection(("127.0.0.1", port)).close()
                break
            except ConnectionRefusedError:
                time.sleep(0.05)
        yield server
    finally:
        server.kill()
        server.wait()


def call(method, path, body=None, port=PORT):
    """Returns the reply's status and its JSON, in which decimals are Fractions."""
    headers = {"Content-Type": "application/json", "Authorization": f"Bearer {TOKEN}"}
    with contextlib.closing(http.client.HTTPConnection("127.0.0.1", port, timeout=150)) as connection:
        connection.request(method, path, None if body is None else json.dumps(body, default=float), headers)
        reply = connection.getresponse()
        text = reply.read()
    return reply.status, json.loads(text, parse_float=Fraction) if text else None


def get(path):
    status, reply = call("GET", path)
    assert status == 200, (path, status, reply)
    return reply


def post(path, **body):
    status, reply = call("POST", path, body)
    assert status == 201, (path, body, status, reply)
    return reply


@contextlib.contextmanager
def squeezing_into(pot, paint):
    """Has another caller keep squeezing 1 g into a pot, with a second's pause. Each has to get 201."""
    done = threading.Event()

    def keep_squeezing():
        while not done.is_set():
            post(f"/pots/{pot}/squeezes", paint_id=paint, grams=1)
            done.wait(1)

    with ThreadPoolExecutor(1) as pool:
        squeezes = pool.submit(keep_squeezing)
        try:
            yield
        finally:
            done.set()
        squeezes.result()


def get_all(path):
    """Returns the items of every page of a list."""
    page = get(path)
    items = page["items"]
    while page.get("next"):
        page = get(f"{path}?after={page['next']}")
        items += page["items"]
    return items


def shares_in(reply):
    return {share["paint_id"]: Fraction(share["share"]) for share in reply["shares"]}
