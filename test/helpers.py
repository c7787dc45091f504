"""Starts the built server and sends it requests, for the scripts in test/ and slow/.

It needs the program's path in PROGRAM and a free port in PORT.
"""
import http.client
import json
import os
import subprocess
import threading
import time

ADMIN = "the-administrators-token"
connections = threading.local()  # Each thread keeps one open.


def start(**settings):
    """Returns the server's process, once it's listening."""
    environment = dict(os.environ, ADMIN_TOKEN=ADMIN, **settings)
    server = subprocess.Popen([os.environ["PROGRAM"]], env=environment, stdout=subprocess.PIPE)
    assert server.stdout.readline(), "the server didn't start"
    reconnect()
    return server


def reconnect():
    """Call this after a pause, since the server may have closed an idle connection."""
    connections.open = None


def send(token, method, path, body=None, status=200):
    """Returns the reply's bytes. It has to have this status."""
    if getattr(connections, "open", None) is None:
        connections.open = http.client.HTTPConnection("127.0.0.1", int(os.environ["PORT"]))
    headers = {"authorization": f"Bearer {token}", "content-type": "application/json"}
    connections.open.request(method, path, body and json.dumps(body), headers)
    reply = connections.open.getresponse()
    text = reply.read()
    assert reply.status == status, (method, path, reply.status, text[:300])
    return text


def call(token, method, path, body=None, status=200):
    """Like `send`, but parses the reply."""
    return json.loads(send(token, method, path, body, status))


def timed(token, method, path, body=None, status=200):
    """Like `call`, but also prints how long it took."""
    reconnect()
    began = time.monotonic()
    reply = call(token, method, path, body, status)
    print(f"{time.monotonic() - began:6.2f} s  {status} {method} {path}", flush=True)
    return reply


def add_member(name):
    """Returns their token."""
    return call(ADMIN, "POST", "/people", {"name": name, "is_on_committee": True}, 201)["token"]
