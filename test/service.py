# What the scripts share. Each starts in an empty folder, with the program's path in PROGRAM and a
# free port in PORT.
import http.client
import json
import math
import os
import random
import socket
import subprocess
import time

PORT = int(os.environ["PORT"])
SETTINGS = {"OFFICE_NAME": "office", "OFFICE_PASSWORD": "office password", "COMMENT_PERIOD": "1s"}


def start(data="data"):
    """Starts the server on this folder, and waits until it's listening."""
    server = subprocess.Popen([os.environ["PROGRAM"]], env={**os.environ, **SETTINGS, "DATA": data})
    while server.poll() is None:
        try:
            socket.create_connection(("127.0.0.1", PORT)).close()
            return server
        except ConnectionRefusedError:
            time.sleep(0.05)
    raise AssertionError("the server didn't start")


def call(token, method, path, body=None, status=200):
    """Returns the JSON of a response, which has to have this status."""
    headers = {"Content-Type": "application/json"}
    if token:
        headers["Authorization"] = f"Bearer {token}"
    connection = http.client.HTTPConnection("127.0.0.1", PORT, timeout=60)
    connection.request(method, path, None if body is None else json.dumps(body), headers)
    response = connection.getresponse()
    text = response.read()
    connection.close()
    assert response.status == status, (method, path, response.status, text[:300])
    return json.loads(text) if text else None


def log_in(name):
    return call(None, "POST", "/login", {"name": name, "password": f"{name} password"})["token"]


def join(name):
    login = {"name": name, "password": f"{name} password"}
    member = call(None, "POST", "/join", login)
    return member["token"], member["id"]


def sun_table():
    """500 positions through the year, at 51 degrees north."""
    positions, latitude = [], math.radians(51)
    for day in range(20):
        declination = math.radians(23.44 * math.cos(math.pi * day / 19))
        sunset = math.acos(-math.tan(latitude) * math.tan(declination))
        for step in range(25):
            hour = sunset * ((step + 0.5) / 12.5 - 1)
            up = (math.sin(latitude) * math.sin(declination)
                  + math.cos(latitude) * math.cos(declination) * math.cos(hour))
            south = math.cos(hour) * math.sin(latitude) - math.tan(declination) * math.cos(latitude)
            positions.append({
                "azimuth": round(180 + math.degrees(math.atan2(math.sin(hour), south)), 2),
                "altitude": round(math.degrees(math.asin(up)), 2),
                "minutes": round(sunset / math.pi * 1440 / 25),
            })
    return {"positions": positions}


def in_days(positions, count):
    return [{**position, "minutes": 10, "day": f"Day {i % count}"} for i, position in enumerate(positions)]


def block(x, y, side, height):
    return {"x": x, "y": y, "width": side, "depth": side, "height": height}


def register(office, blocks):
    for at in range(0, len(blocks), 50):
        call(office, "POST", "/buildings", {"name": "Houses", "blocks": blocks[at:at + 50]}, 201)


def build_town(office):
    """Registers 10,000 houses in a town 4 km across, and returns the lots that are left."""
    rng = random.Random(1)
    lots = [(x, y) for x in range(-2000, 2200, 40) for y in range(-2000, 2200, 40)
            if not (-40 < x < 400 and -120 < y < 250)]
    rng.shuffle(lots)
    register(office, [block(x, y, 25, rng.randint(6, 30)) for x, y in lots[:10_000]])
    return lots[10_000:]
