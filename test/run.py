#!/usr/bin/env python3
# Tries the built server over real sockets and files. It starts in an empty folder, with the
# program's path in PROGRAM and a free port in PORT.
import http.client
import json
import os
import socket
import subprocess
import time

PORT = int(os.environ["PORT"])
SETTINGS = {"OFFICE_NAME": "office", "OFFICE_PASSWORD": "office password"}


def start():
    """Starts the server, and waits until it's listening."""
    server = subprocess.Popen([os.environ["PROGRAM"]], env={**os.environ, **SETTINGS})
    while server.poll() is None:
        try:
            socket.create_connection(("127.0.0.1", PORT)).close()
            return server
        except ConnectionRefusedError:
            time.sleep(0.05)
    raise AssertionError("the server didn't start")


def call(token, method, path, body=None, status=200):
    """Returns the JSON of a response, which has to have this status."""
    headers = {"Content-Type": "application/json"}
    if token:
        headers["Authorization"] = f"Bearer {token}"
    connection = http.client.HTTPConnection("127.0.0.1", PORT, timeout=60)
    connection.request(method, path, None if body is None else json.dumps(body), headers)
    response = connection.getresponse()
    text = response.read()
    connection.close()
    assert response.status == status, (method, path, response.status, text[:300])
    return json.loads(text) if text else None


def log_in(name):
    return call(None, "POST", "/login", {"name": name, "password": f"{name} password"})["token"]


server = start()
try:
    office = log_in("office")
    sun = {"positions": [{"azimuth": 180, "altitude": 45, "minutes": 60}] * 500}
    call(office, "PUT", "/sun", sun)

    server.kill()
    server.wait()
    server = start()
    assert call(office, "GET", "/sun") == sun

    server.terminate()
    assert server.wait(timeout=30) == 0
finally:
    server.kill()
