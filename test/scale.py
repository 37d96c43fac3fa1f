#!/usr/bin/env python3
# Checks that the study of one block stays quick, however its gardens are drawn and however large
# the city around them is.
import math
import random
import time

from service import (FOUR_STANDARDS, block, build_town, in_days, new_district, plot, recommendation, register,
                     timed, year)


def quickly(label, *request):
    return timed(label, *request, max_seconds=5)


def submit(label, district, design):
    return quickly(label, district.ann, "POST", "/projects", {"name": "Mill House", "blocks": [design]}, 201)


def recommend(label, district, project, status):
    return quickly(label, district.rae, "POST", *recommendation(project), status)


def review_beside(name, plots, new_shade, percent_lost):
    """One garden of these plots has four standards, in the town of 10,000 houses."""
    with new_district(in_days(year(), 4)) as district:
        build_town(district.office)
        district.add_garden(plots, standards=FOUR_STANDARDS)
        project = submit(f"submit beside {name}", district, {**block(0, -30, 60, 40), "depth": 20})
        [loss] = project["study"]["losses"]
        assert (loss["new_shade"], loss["percent_lost"]) == (new_shade, percent_lost), loss
        assert project["study"]["suggested_height"] == 5.51

        shed = submit("submit a shed", district, block(-15, 0, 10, 3))
        assert recommend("approve it", district, shed, 200)["status"] == "approved"
        time.sleep(1)
        assert recommend("review the block", district, project, 409)["error"] == "study_outdated"
        quickly("reassess it", district.ann, "POST", f"/projects/{project['id']}/reassessment")


def houses(reach):
    """A square city, with a gap for the allotments."""
    lots = range(-reach, reach, 40)
    return [block(x, y, 25, 20) for x in lots for y in lots if not (-40 < x < 200 and -120 < y < 130)]


def is_central(house):
    return -1000 <= house["x"] < 1000 and -1000 <= house["y"] < 1000


def submit_beside_allotments():
    with new_district(year()) as district:
        for i in range(200):
            district.add_garden([plot(10 * (i % 20), 12 * (i // 20), 10, 12)])
        tower = block(50, -60, 50, 100)
        register(district.office, houses(1000))
        study = submit("submit among 2,470 houses", district, tower)["study"]
        assert len(study["losses"]) == 200 and study["suggested_height"] == 7.03

        register(district.office, [house for house in houses(8000) if not is_central(house)])
        assert submit("submit among 159,970 houses", district, tower)["study"] == study


def drawn_plots(rng, shape, spacing):
    """Up to 50 small plots, of which the first is at (0, 0)."""
    angle = rng.uniform(0, math.tau)
    place = {
        "scatter": lambda i: (rng.randint(-25, 25), rng.randint(-25, 25)),
        "line": lambda i: (round(i * math.cos(angle)), round(i * math.sin(angle))),
        "ring": lambda i: (round(8 * math.sin(i / 8)), round(8 - 8 * math.cos(i / 8))),
    }[shape]
    spots = dict.fromkeys([(0, 0)] + [place(i) for i in range(1, 50)])
    return [plot(spacing * i, spacing * j, rng.randint(10, 30), rng.randint(10, 30)) for i, j in spots]


def totals(study):
    """What a design takes from all of the gardens together, in sunlight and in sunlit cells."""
    findings = [found for loss in study["losses"] for found in loss["standards"].values()]
    return (sum(loss["new_shade"] for loss in study["losses"]),
            sum(found["before"] - found["after"] for found in findings),
            sum(found["before_alone"] - found["after_alone"] for found in findings))


def study_drawn_ground(rng):
    """The same ground is as quick to study, and loses as much, as one garden or as many. One sun is
    so low that no house in the city is too far off to cast its shadow on a garden."""
    positions = in_days(year(), 4)
    positions[0]["altitude"] = 0.01
    with new_district(positions) as district:
        register(district.office, [{**house, "height": rng.randint(6, 30)} for house in houses(8000)])
        shed = submit("submit a shed in the city", district, block(-15, 0, 10, 3))
        assert recommend("approve it", district, shed, 200)["status"] == "approved"

        for shape in ["scatter", "line", "ring"]:
            for spacing in [rng.randint(30, 60), rng.randint(60, 300)]:
                plots = drawn_plots(rng, shape, spacing)
                design = {"blocks": [block(rng.randint(-30, 10), -50, 45, rng.randint(20, 100))]}
                studies = []
                for groups in [[plots], [[each] for each in plots]]:
                    gardens = [district.add_garden(group, standards=FOUR_STANDARDS) for group in groups]
                    label = f"study a {shape} of plots {spacing} m apart, as {len(gardens)}"
                    studies.append(quickly(label, district.ann, "POST", "/studies", design))
                    for garden in gardens:
                        district.remove_garden(garden)
                assert totals(studies[0]) == totals(studies[1]) and studies[0]["losses"]


study_drawn_ground(random.Random(1))
pockets = [plot(-1895 + 560 * i, -1895 + 560 * j, 15, 15) for i in range(7) for j in range(7)]
review_beside("pocket parks", [plot(0, 0, 30, 30)] + pockets, 1_740_180, 7.94)
review_beside("a diagonal park", [plot(40 * i, 40 * i, 50, 40) for i in range(50)], 6_108_900, 4.8)
submit_beside_allotments()
