#!/usr/bin/env python3
# Takes the built server through a review in a large district.
import math
import time
from concurrent.futures import ThreadPoolExecutor

from service import (FOUR_STANDARDS, block, build_town, call, in_days, new_district, plot, recommendation, send,
                     timed, year)

TOWERS = [block(16 * (i % 25), -30 - 30 * (i // 25), 15, 50 + 3 * i) for i in range(50)]
GIANTS = [block(-2000 + 80 * i, -3100, 1000, 1000 - i) for i in range(50)]  # the largest design
SQUARE_PARK = [plot(0, 0, 316, 316)]


def equinox():
    """48 rows for 21 March, a quarter of an hour apart."""
    hours = [math.pi * ((step + 0.5) / 48 - 0.5) for step in range(48)]
    latitude = math.radians(51)
    return [{
        "azimuth": round(180 + math.degrees(math.atan2(math.sin(hour), math.cos(hour) * math.sin(latitude))), 2),
        "altitude": round(math.degrees(math.asin(math.cos(latitude) * math.cos(hour))), 2),
        "minutes": 15,
        "day": "March",
    } for hour in hours]


def cut_to(blocks, height):
    return {"blocks": [{**each, "height": min(each["height"], height)} for each in blocks]}


def path_of(project):
    return f"/projects/{project['id']}"


def loss_in(study, garden):
    return next(loss for loss in study["losses"] if loss["garden"] == garden)


def timed_study(label, district, blocks):
    return timed(label, district.ann, "POST", "/studies", {"blocks": blocks})


def build_around_park(district):
    """A town 4 km across, of 10,000 blocks and 200 gardens, around a park of the largest size."""
    for x, y in build_town(district.office)[:199]:
        district.add_garden([plot(x, y, 35, 35)])
    return district.add_garden([plot(40 * (i % 10), 50 * (i // 10), 40, 50) for i in range(50)], allowance=5)


def submit_towers(district):
    """They pass at the suggested height, and not a centimeter above it."""
    ann = district.ann
    project = timed("submit 50 towers", ann, "POST", "/projects", {"name": "Towers", "blocks": TOWERS}, 201)
    assert project["status"] == "commenting", project["status"]
    height = project["study"]["suggested_height"]
    assert call(ann, "POST", "/studies", cut_to(TOWERS, height))["passes"]
    assert not call(ann, "POST", "/studies", cut_to(TOWERS, round(height + 0.01, 2)))["passes"]
    return project


def check_map_adds_up(district, project, park):
    shade = timed("map the park", district.olga, "GET", f"{path_of(project)}/shade/{park}")
    loss = loss_in(project["study"], park)
    for kind in ["existing_shade", "new_shade"]:
        assert sum(sum(row) for each in shade["plots"] for row in each[kind]) == loss[kind]


def revise_beside_late_garden(district, path):
    """A garden that's registered while a revision is being studied isn't left out of it. Returns the
    project, and that garden's id."""
    with ThreadPoolExecutor() as pool:
        revising = pool.submit(call, district.ann, "POST", f"{path}/revisions", {"blocks": TOWERS})
        time.sleep(0.05)
        late = district.add_garden([plot(0, -10, 5, 5)])
        project = revising.result()
    assert project["minor"]
    is_studied = any(period["garden"] == late for period in project["comment_periods"])
    if not is_studied:  # Then the revision was saved first, and no decision may rest on it.
        assert call(district.rae, "POST", *recommendation(project), 409)["error"] == "study_outdated"
        project = call(district.ann, "POST", f"{path}/reassessment")
    return project, late


def shares(study, kind):
    return {loss["garden"]: loss[kind] for loss in study["losses"]}


def approve_by_exception(district, project):
    time.sleep(1)  # for the comment periods
    timed("recommend", district.rae, "POST", *recommendation(project))
    limits = {"version": project["version"], "reason": "It's needed.", "max_height": 197,
              "max_percent_lost": shares(project["study"], "percent_lost")}
    approved = call(district.pam, "POST", f"{path_of(project)}/exception", limits)
    assert approved["status"] == "approved", approved["status"]
    return approved


def check_approval_outlasts_crash(district, project):
    district.crash_and_restart()
    assert call(district.olga, "GET", path_of(project)) == project
    again = timed_study("study a copy of the towers", district, TOWERS)
    assert all(loss["new_shade"] == 0 for loss in again["losses"])
    assert shares(again, "percent_lost_alone") == shares(project["study"], "percent_lost")


def check_one_standard(district, project, park):
    """The park becomes square, and gets a standard. The table has twelve days."""
    district.set_sun(equinox() + in_days(year()[:452], 11))
    district.replace_garden(park, SQUARE_PARK, allowance=100, standards={"March": {"minutes": 360, "percent": 70}})

    study = timed_study("study the towers against a standard", district, TOWERS)
    loss = loss_in(study, park)
    assert loss["standards"]["March"]["breached"]
    assert sum(day["sunlight_before"] for day in loss["days"].values()) == loss["sunlight_before"]
    lowered = call(district.ann, "POST", "/studies", cut_to(TOWERS, study["suggested_height"]))
    assert lowered["passes"] and not loss_in(lowered, park)["standards"]["March"]["breached"]

    shade = timed("map the park in March", district.olga, "GET", f"{path_of(project)}/shade/{park}?day=March")
    rows = zip(shade["plots"][0]["existing_shade"], shade["plots"][0]["new_shade"])
    light = [shade["minutes_of_sun"] - old - new for row in rows for old, new in zip(*row)]
    assert sum(minutes >= 360 for minutes in light) == loss["standards"]["March"]["after"]


def study_against_four_standards(district, park):
    district.replace_garden(park, SQUARE_PARK, allowance=100, standards={})
    district.set_sun(in_days(year(), 4))
    district.replace_garden(park, SQUARE_PARK, allowance=100, standards=FOUR_STANDARDS)
    timed_study("study the towers against four standards", district, TOWERS)
    timed_study("study the largest design against them", district, GIANTS)


def submit_and_stop_in_flood(district):
    """However many studies one member asks for, another's is made in time. Nor do they delay a shutdown."""
    eve = district.appoint("eve", "applicant")
    requests = [("/studies", {"blocks": GIANTS}), ("/projects", {"name": "Giants", "blocks": GIANTS})]
    flood = [send(eve, "POST", *request) for request in requests * 100]
    time.sleep(1)
    taller = {"name": "Tower", "blocks": [block(150, -100, 50, 400)]}
    timed("submit beside 200 other studies", district.ann, "POST", "/projects", taller, 201)

    district.server.terminate()
    assert district.server.wait(timeout=30) == 0
    for connection in flood:
        connection.close()


def main():
    with new_district(year()) as district:
        park = build_around_park(district)
        project = submit_towers(district)
        check_map_adds_up(district, project, park)
        project, late = revise_beside_late_garden(district, path_of(project))
        project = approve_by_exception(district, project)
        check_approval_outlasts_crash(district, project)
        timed_study("study the largest design", district, GIANTS)
        district.remove_garden(late)
        check_one_standard(district, project, park)
        study_against_four_standards(district, park)
        submit_and_stop_in_flood(district)


main()
