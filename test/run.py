#!/usr/bin/env python3
# Takes the built server through a review in a large district.
import http.client
import json
import math
import time
from concurrent.futures import ThreadPoolExecutor

from service import PORT, block, build_town, call, in_days, join, log_in, start, sun_table


def send(token, path, body):
    """Posts a request, and returns its connection without waiting for the response."""
    connection = http.client.HTTPConnection("127.0.0.1", PORT, timeout=60)
    headers = {"Content-Type": "application/json", "Authorization": f"Bearer {token}"}
    connection.request("POST", path, json.dumps(body), headers)
    return connection


def timed(label, *request):
    began = time.monotonic()
    reply = call(*request)
    print(f"{label}: {time.monotonic() - began:.2f} s", flush=True)
    return reply


def equinox():
    """48 rows for 21 March, a quarter of an hour apart."""
    hours = [math.pi * ((step + 0.5) / 48 - 0.5) for step in range(48)]
    latitude = math.radians(51)
    return [{
        "azimuth": round(180 + math.degrees(math.atan2(math.sin(hour), math.cos(hour) * math.sin(latitude))), 2),
        "altitude": round(math.degrees(math.asin(math.cos(latitude) * math.cos(hour))), 2),
        "minutes": 15,
        "day": "March",
    } for hour in hours]


def build_district(office, owner):
    """A town 4 km across, of 10,000 blocks and 200 gardens, around a park of the largest size."""
    for x, y in build_town(office)[:199]:
        plots = [{"x": x, "y": y, "width": 35, "depth": 35}]
        call(office, "POST", "/gardens", {"name": "Yard", "owner": owner, "plots": plots}, 201)

    plots = [{"x": 40 * (i % 10), "y": 50 * (i // 10), "width": 40, "depth": 50} for i in range(50)]
    park = {"name": "Park", "owner": owner, "plots": plots, "allowance": 5}
    return call(office, "POST", "/gardens", park, 201)["id"]


def cut_to(blocks, height):
    return {"blocks": [{**each, "height": min(each["height"], height)} for each in blocks]}


server = start()
try:
    office = log_in("office")
    (ann, ann_id), (olga, olga_id), (rae, rae_id), (pam, pam_id) = map(join, ["ann", "olga", "rae", "pam"])
    call(office, "PUT", f"/members/{ann_id}/role", {"role": "applicant"})
    call(office, "PUT", f"/members/{rae_id}/role", {"role": "reviewer"})
    call(office, "PUT", f"/members/{pam_id}/role", {"role": "panel"})
    call(office, "PUT", "/sun", sun_table())
    park = build_district(office, olga_id)

    towers = [block(16 * (i % 25), -30 - 30 * (i // 25), 15, 50 + 3 * i) for i in range(50)]
    project = timed("submit 50 towers", ann, "POST", "/projects", {"name": "Towers", "blocks": towers}, 201)
    path, study = f"/projects/{project['id']}", project["study"]
    assert project["status"] == "commenting", project["status"]
    height = study["suggested_height"]
    assert call(ann, "POST", "/studies", cut_to(towers, height))["passes"]
    assert not call(ann, "POST", "/studies", cut_to(towers, round(height + 0.01, 2)))["passes"]

    shade = timed("map the park", olga, "GET", f"{path}/shade/{park}")
    loss = next(loss for loss in study["losses"] if loss["garden"] == park)
    for kind in ["existing_shade", "new_shade"]:
        assert sum(sum(row) for plot in shade["plots"] for row in plot[kind]) == loss[kind]

    # A garden that's registered while a revision is being studied isn't left out of it.
    with ThreadPoolExecutor() as pool:
        revising = pool.submit(call, ann, "POST", f"{path}/revisions", {"blocks": towers})
        time.sleep(0.05)
        plots = [{"x": 0, "y": -10, "width": 5, "depth": 5}]
        late = call(office, "POST", "/gardens", {"name": "Late", "owner": olga_id, "plots": plots}, 201)
        project = revising.result()
    assert project["minor"]
    is_studied = any(period["garden"] == late["id"] for period in project["comment_periods"])
    if not is_studied:  # Then the revision was saved first, and no decision may rest on it.
        review = {"version": project["version"], "decision": "recommend", "reason": "Fine."}
        assert call(rae, "POST", f"{path}/review", review, 409)["error"] == "study_outdated"
        project = call(ann, "POST", f"{path}/reassessment")

    time.sleep(1)
    decision = {"version": project["version"], "reason": "It's needed."}
    timed("recommend", rae, "POST", f"{path}/review", {**decision, "decision": "recommend"})
    limits = {loss["garden"]: loss["percent_lost"] for loss in project["study"]["losses"]}
    project = call(pam, "POST", f"{path}/exception", {**decision, "max_height": 197, "max_percent_lost": limits})
    assert project["status"] == "approved", project["status"]

    server.kill()
    server.wait()
    server = start()
    assert call(olga, "GET", path) == project
    again = timed("study a copy of the towers", ann, "POST", "/studies", {"blocks": towers})
    assert all(loss["new_shade"] == 0 for loss in again["losses"])
    assert {loss["garden"]: loss["percent_lost_alone"] for loss in again["losses"]} == limits

    giants = [block(-2000 + 80 * i, -3100, 1000, 1000 - i) for i in range(50)]
    timed("study the largest design", ann, "POST", "/studies", {"blocks": giants})

    # The park becomes square, and gets a standard. The table has twelve days.
    year = sun_table()["positions"]
    call(office, "PUT", "/sun", {"positions": equinox() + in_days(year[:452], 11)})
    square = {"name": "Park", "owner": olga_id, "plots": [{"x": 0, "y": 0, "width": 316, "depth": 316}],
              "allowance": 100, "standards": {"March": {"minutes": 360, "percent": 70}}}
    call(office, "PUT", f"/gardens/{park}", square)
    call(office, "DELETE", f"/gardens/{late['id']}", status=204)

    def park_loss(study):
        return next(loss for loss in study["losses"] if loss["garden"] == park)

    study = timed("study the towers against a standard", ann, "POST", "/studies", {"blocks": towers})
    loss = park_loss(study)
    assert loss["standards"]["March"]["breached"]
    assert sum(day["sunlight_before"] for day in loss["days"].values()) == loss["sunlight_before"]
    lowered = call(ann, "POST", "/studies", cut_to(towers, study["suggested_height"]))
    assert lowered["passes"] and not park_loss(lowered)["standards"]["March"]["breached"]

    shade = timed("map the park in March", olga, "GET", f"{path}/shade/{park}?day=March")
    rows = zip(shade["plots"][0]["existing_shade"], shade["plots"][0]["new_shade"])
    light = [shade["minutes_of_sun"] - old - new for row in rows for old, new in zip(*row)]
    assert sum(minutes >= 360 for minutes in light) == loss["standards"]["March"]["after"]

    # Every row of the table is in one of the park's four standards.
    call(office, "PUT", f"/gardens/{park}", {**square, "standards": {}})
    call(office, "PUT", "/sun", {"positions": in_days(year, 4)})
    standards = {f"Day {i}": {"minutes": 600, "percent": 70} for i in range(4)}
    call(office, "PUT", f"/gardens/{park}", {**square, "standards": standards})
    timed("study the towers against four standards", ann, "POST", "/studies", {"blocks": towers})
    timed("study the largest design against them", ann, "POST", "/studies", {"blocks": giants})

    # However many studies one member asks for, another's is made in time. Nor do they delay a shutdown.
    eve, eve_id = join("eve")
    call(office, "PUT", f"/members/{eve_id}/role", {"role": "applicant"})
    requests = [("/studies", {"blocks": giants}), ("/projects", {"name": "Giants", "blocks": giants})]
    flood = [send(eve, *request) for request in requests * 100]
    time.sleep(1)
    taller = {"name": "Tower", "blocks": [block(150, -100, 50, 400)]}
    timed("submit beside 200 other studies", ann, "POST", "/projects", taller, 201)

    server.terminate()
    assert server.wait(timeout=30) == 0
finally:
    server.kill()
