# What the scripts share. Each starts in an empty folder, with the program's path in PROGRAM and a
# free port in PORT.
import http.client
import json
import math
import os
import random
import socket
import subprocess
import tempfile
import time
from contextlib import contextmanager

PORT = int(os.environ["PORT"])
SETTINGS = {"OFFICE_NAME": "office", "OFFICE_PASSWORD": "office password", "COMMENT_PERIOD": "1s"}


def start(data):
    """Starts the server on this folder, and waits until it's listening."""
    server = subprocess.Popen([os.environ["PROGRAM"]], env={**os.environ, **SETTINGS, "DATA": data})
    while server.poll() is None:
        try:
            socket.create_connection(("127.0.0.1", PORT)).close()
            return server
        except ConnectionRefusedError:
            time.sleep(0.05)
    raise AssertionError("the server didn't start")


def send(token, method, path, body=None):
    """Sends a request, and returns its connection without waiting for the response."""
    headers = {"Content-Type": "application/json"}
    if token:
        headers["Authorization"] = f"Bearer {token}"
    connection = http.client.HTTPConnection("127.0.0.1", PORT, timeout=60)
    connection.request(method, path, None if body is None else json.dumps(body), headers)
    return connection


def call(token, method, path, body=None, status=200):
    """Returns the JSON of a response, which has to have this status."""
    connection = send(token, method, path, body)
    response = connection.getresponse()
    text = response.read()
    connection.close()
    assert response.status == status, (method, path, response.status, text[:300])
    return json.loads(text) if text else None


def timed(label, *request, max_seconds=math.inf):
    """Makes a call, and prints how long it took."""
    began = time.monotonic()
    reply = call(*request)
    seconds = time.monotonic() - began
    print(f"{label}: {seconds:.2f} s", flush=True)
    assert seconds < max_seconds, f"{label} took {seconds:.1f} s"
    return reply


def credentials(name):
    return {"name": name, "password": f"{name} password"}


class District:
    """A server, with a token for each of its people. Ann is an applicant, Rae is a reviewer, Pam is on
    the panel and Olga owns every garden."""

    def __init__(self, data):
        self.data = data
        self.server = start(data)

    def set_up(self, positions):
        self.office = call(None, "POST", "/login", credentials("office"))["token"]
        self.ann = self.appoint("ann", "applicant")
        self.rae = self.appoint("rae", "reviewer")
        self.pam = self.appoint("pam", "panel")
        olga = call(None, "POST", "/join", credentials("olga"))
        self.olga, self.olga_id = olga["token"], olga["id"]
        self.set_sun(positions)

    def appoint(self, name, role):
        """Signs up a member with this role, and returns their token."""
        member = call(None, "POST", "/join", credentials(name))
        call(self.office, "PUT", f"/members/{member['id']}/role", {"role": role})
        return member["token"]

    def set_sun(self, positions):
        call(self.office, "PUT", "/sun", {"positions": positions})

    def garden(self, plots, **settings):
        return {"name": "Garden", "owner": self.olga_id, "plots": plots, **settings}

    def add_garden(self, plots, **settings):
        return call(self.office, "POST", "/gardens", self.garden(plots, **settings), 201)["id"]

    def replace_garden(self, garden, plots, **settings):
        call(self.office, "PUT", f"/gardens/{garden}", self.garden(plots, **settings))

    def remove_garden(self, garden):
        call(self.office, "DELETE", f"/gardens/{garden}", status=204)

    def kill(self):
        self.server.kill()
        self.server.wait()

    def crash_and_restart(self):
        self.kill()
        self.server = start(self.data)


@contextmanager
def new_district(positions):
    """A District with this sun table and nothing on the ground. Its server is killed afterward."""
    with tempfile.TemporaryDirectory(dir=".") as data:
        district = District(data)
        try:
            district.set_up(positions)
            yield district
        finally:
            district.kill()


def recommendation(project):
    """The path and the body for recommending this version of a project."""
    review = {"version": project["version"], "decision": "recommend", "reason": "Fine."}
    return f"/projects/{project['id']}/review", review


def year():
    """500 positions through the year, at 51 degrees north."""
    positions, latitude = [], math.radians(51)
    for day in range(20):
        declination = math.radians(23.44 * math.cos(math.pi * day / 19))
        sunset = math.acos(-math.tan(latitude) * math.tan(declination))
        for step in range(25):
            hour = sunset * ((step + 0.5) / 12.5 - 1)
            up = (math.sin(latitude) * math.sin(declination)
                  + math.cos(latitude) * math.cos(declination) * math.cos(hour))
            south = math.cos(hour) * math.sin(latitude) - math.tan(declination) * math.cos(latitude)
            positions.append({
                "azimuth": round(180 + math.degrees(math.atan2(math.sin(hour), south)), 2),
                "altitude": round(math.degrees(math.asin(up)), 2),
                "minutes": round(sunset / math.pi * 1440 / 25),
            })
    return positions


def in_days(positions, count):
    return [{**position, "minutes": 10, "day": f"Day {i % count}"} for i, position in enumerate(positions)]


# Every row of `in_days(year(), 4)` is in one of these.
FOUR_STANDARDS = {f"Day {i}": {"minutes": 600, "percent": 70} for i in range(4)}


def plot(x, y, width, depth):
    return {"x": x, "y": y, "width": width, "depth": depth}


def block(x, y, side, height):
    return {"x": x, "y": y, "width": side, "depth": side, "height": height}


def register(office, blocks):
    for at in range(0, len(blocks), 50):
        call(office, "POST", "/buildings", {"name": "Houses", "blocks": blocks[at:at + 50]}, 201)


def build_town(office):
    """Registers 10,000 houses in a town 4 km across, and returns the lots that are left."""
    rng = random.Random(1)
    lots = [(x, y) for x in range(-2000, 2200, 40) for y in range(-2000, 2200, 40)
            if not (-40 < x < 400 and -120 < y < 250)]
    rng.shuffle(lots)
    register(office, [block(x, y, 25, rng.randint(6, 30)) for x, y in lots[:10_000]])
    return lots[10_000:]
