# Garden Sunlight Review

An HTTP service that works out how much sunlight a proposed building would take from shared gardens
and playgrounds. It separates new shade from existing shade, suggests a height that would pass, and
sends significant losses through owner comment, design review and a panel.

## Running it

    stet build
    OFFICE_NAME=office OFFICE_PASSWORD='a long password' tmp/main

| Setting | Default | |
|-|-|-|
| `HOST`, `PORT` | 127.0.0.1, 8080 | Where it listens |
| `DATA` | data | The folder for its data |
| `OFFICE_NAME`, `OFFICE_PASSWORD` | | Creates the planning office's account, if no account has that name |
| `COMMENT_PERIOD` | 21d | How long an owner has to comment |
| `APPROVAL_TERM` | 1095d | How long an approval lasts if nothing is built |

Then, with curl and jq:

```sh
api() { curl -s "127.0.0.1:8080$3" -X "$2" -H "Authorization: Bearer $1" ${4:+--json "$4"}; }
enter() { curl -s "127.0.0.1:8080$1" -d "name=$2&password=a+long+password" | jq -r .token; }
office=$(enter /login office) olga=$(enter /join olga) ann=$(enter /join ann)

# The office supplies the sun table, and registers Olga's playground. Half of it should get four
# hours of sun on 21 March.
api $office PUT /sun '{"positions": [
  {"day": "21 March", "azimuth": 135, "altitude": 30, "minutes": 120},
  {"day": "21 March", "azimuth": 180, "altitude": 40, "minutes": 120},
  {"day": "21 March", "azimuth": 225, "altitude": 30, "minutes": 120},
  {"day": "21 June", "azimuth": 180, "altitude": 62, "minutes": 480}]}'
api $office POST /gardens '{"name": "Elm Playground", "owner": '$(api $olga GET /me | jq .id)',
  "plots": [{"x": 0, "y": 0, "width": 30, "depth": 20}],
  "standards": {"21 March": {"minutes": 240, "percent": 50}}}'

# It admits Ann, who proposes a block to the south, and Olga is asked to comment.
api $office PUT /members/$(api $ann GET /me | jq -r .id)/role '{"role": "applicant"}'
api $ann POST /projects '{"name": "Mill House",
  "blocks": [{"x": 0, "y": -20, "width": 30, "depth": 15, "height": 24}]}' | jq .study
api $olga GET /notices | jq
```

### Replacing the office
If the office's password has leaked or been lost, restart with an `OFFICE_NAME` that no account has, and
a new `OFFICE_PASSWORD`. That account becomes the only office. Each earlier office becomes a plain member
with no role, and its sessions end.

Then log in with the new name, and check that `GET /me` shows `"office": true`. Starting with no name, with
one that's taken, or with a password that isn't accepted changes nobody's powers or password.

What the old office did stays as it is, so look over the gardens, the buildings and the roles that it gave
to others.

## How sunlight is measured
The ground is flat, with x running east and y north, in meters. A block is a box that's square to
those axes, with its southwest corner at (x, y). A garden is one or more such rectangles, called
plots, of 1 m cells. Each row of the sun table has an azimuth (degrees clockwise from north), an
altitude, and the minutes that it stands for. A cell loses those minutes if the line from its center
to the sun touches any block.

A study gives each affected garden's figures in cell-minutes. `existing_shade` is from buildings, and
from approvals that haven't lapsed. `new_shade` is what only the design takes, and `percent_lost` is
that as a share of `sunlight_before`. An approval may never be built, so `percent_lost_alone` is the
share that the design would take if the buildings stood and no unbuilt approval did. A garden is
affected if it loses any light either way, and its loss is always judged by the larger share.

A row may name its `day`. A table has at most 12 days, each of at most 1,440 minutes. The totals use
every row, and a loss's `days` has `sunlight_before`, `new_shade` and both shares from each day's rows
alone. Those aren't judged.

A garden may have up to four `standards`, one for a day. Each says what `percent` of its cells should be
*sunlit*, which is to get at least its `minutes` that day, consecutive or not. A loss's `standards` has
these areas for each, in cells:

| Area | |
|-|-|
| `needed` | That percent of the garden, rounded up |
| `before`, `after` | Sunlit without and with the design, beside the buildings and the approvals |
| `before_alone`, `after_alone` | The same without the unbuilt approvals |

A standard is `breached` if `after` is below both `needed` and `before`, or `after_alone` is below both
`needed` and `before_alone`. So a garden that already falls short may lose no more sunlit area.

A loss is `significant` if its share is more than the garden's `allowance`, or it breaches a standard. A
design `passes` if no loss is. It would pass with its taller blocks cut down to `suggested_height`, which
is null if no height would do.

## How a project moves
| Status | What happens next |
|-|-|
| `commenting` | Owners comment, until every period has closed |
| `in_review` | A reviewer returns or recommends it. A recommendation approves a design that passes, or that fits its exception. Any other goes to the panel |
| `returned` | The applicant revises it |
| `before_panel` | The panel refuses it, or grants an exception that limits its height, each garden's loss and sunlit area, and how long it has to be built. That approves it if it fits |
| `over_limits` | The applicant revises it to fit the exception |
| `approved` | It counts as existing shade until the office records it as built, or it lapses or is withdrawn |
| `built`, `lapsed`, `refused`, `withdrawn` | Nothing |

Unless it's a minor revision, a design with a significant loss opens a comment period for every affected
owner. Any revision opens one for a garden that it newly affects, however slightly, or whose `new_shade`
was 0 and no longer is. The applicant can revise at any time until the project is approved or refused,
which starts it again from the top, unless the revision is minor.

An exception is for the plots that its gardens had when it was granted. If the study lists a garden that
it names, and that garden now has other plots, the design doesn't fit it, so a recommendation sends it to
the panel again unless it passes. A new name, a new owner or another order of the same plots makes no
difference, and an approval that has been given stands.

A decision names the `version` of the project that was read. If the district has changed the
project's losses since its study, even just their `days` or `standards`, or one of its gardens has
changed hands, even there and back, the decision gets 409 `study_outdated`. A reassessment then brings
the study up to date, and opens any periods that it calls for, as for a new or a worse breach.

### Minor revisions
A project's *base design* is its latest design that wasn't minor, and a first design never is. A
revision is *minor* if it has as many blocks as the base design and, taking them in order, no `x`, `y`,
`width`, `depth` or `height` differs from the base design's by more than 0.5 m. So after a 6.2 m wall,
5.9 m is minor, but a further cut to 5.6 m isn't, and becomes the base design. A project shows `minor`
for its present design, and so does each `revised` action in its history. It's false for any design
that was saved before there were minor revisions.

A minor revision is studied afresh, gets the next `revision` and `version`, and goes back to review. But
it doesn't start consultation again. An open period runs to its original end, with its `revision` and
its count of comments. If none is open, the project is `in_review` at once. A period for the base design
counts for its minor revisions too, up to the share that it opened on, and so it does in a reassessment.

A minor revision still opens a full period for a listed garden:
- that the last study didn't list, or whose `new_shade` was 0 and no longer is
- that has a new owner since the last study
- whose present owner's latest period wasn't for the base design, or one of its minor revisions, at so
  large a share, if any garden's loss is significant
- with a breach that's new or worse, compared both with the last study and with the one on which its
  owner's period opened.

No other owner gets one. So lowering a block by a minor amount, in an unchanged district, opens none.

## Routes
Send the `token` from `/join` or `/login` as a bearer token. Any member can read everything. A list
has `items` and `next`, and takes `?from=NEXT&limit=50`. An error has an `error` code and a
`message`. A write that repeats an `Idempotency-Key` header is done only once.

Only those who are *admitted* may submit a project or try a study: the office, and members to whom it
has given the role of applicant, reviewer or panel. Others get 403 `not_admitted`. Anyone may still
sign up and ask for maps, so many accounts together can still slow other people's studies.

| Route | Who | Body |
|-|-|-|
| `POST /join`, `POST /login` | anyone | `name`, `password` |
| `POST /logout`, `GET /me`, `GET /members/:id` | member | |
| `PUT /members/:id/role` | office | `role`: member, applicant, reviewer or panel |
| `PUT /sun` | office | `positions`: [`azimuth`, `altitude`, `minutes`, and optionally `day`] |
| `POST /gardens`, `PUT /gardens/:id` | office | `name`, `owner` (a member's id), `plots`: [`x`, `y`, `width`, `depth`], and optionally `allowance` (20) and `standards`: {day: {`minutes`, `percent`}} |
| `POST /buildings` | office | `name`, `blocks`: [`x`, `y`, `width`, `depth`, `height`] |
| `DELETE /gardens/:id`, `DELETE /buildings/:id` | office | |
| `GET /sun`, `/gardens`, `/gardens/:id`, `/buildings` | member | |
| `POST /studies` (saves nothing) | admitted | `blocks` |
| `POST /projects` | admitted | `name`, `blocks` |
| `GET /projects?status=`, `/projects/:id`, `/projects/:id/history` (has the comments) | member | |
| `GET /projects/:id/shade/:garden?day=` (minutes of shade for each cell, on that day or in all) | member | |
| `POST /projects/:id/revisions` | its applicant | `blocks` |
| `POST /projects/:id/withdrawal` | its applicant | |
| `GET /notices` (what I can comment on now) | owner | |
| `POST /projects/:id/comments` | owner | `garden`, `text` |
| `POST /projects/:id/reassessment` | its applicant, reviewer, panel | |
| `POST /projects/:id/review` | reviewer | `version`, `reason`, `decision`: return or recommend |
| `POST /projects/:id/exception` | panel | `version`, `reason`, `max_height`, `max_percent_lost`: {id of a garden in the study: percent}, `min_sunlit`: {garden's id: {day: cells}} for at least each breached standard, and optionally `lapses_at`, within `APPROVAL_TERM` |
| `POST /projects/:id/refusal` | panel | `version`, `reason` |
| `POST /projects/:id/completion` | office | |

`GET /healthz` needs no token. `GET /me`, `GET /members/:id` and the reply to a change of role show
`office`, true or false, beside the `role`. No change of role makes or unmakes an office.

A standard's day has to be in the sun table, with at least its minutes. A garden that would break that
gets 400 `bad_standard`, and a table 409 `day_in_use`. A map or an exception for a day that isn't there
gets 400 `unknown_day`.

## What's proved, and what's tested
The numbers in brackets are those of the rules in NOTES.md.

**Proved of a study,** for any blocks, gardens and directions of the sun:
- Its figures, and each cell of the map, equal a count of each cell. A cell loses its minutes once
  however many blocks shade it, and no cell is in two of a garden's plots [1].
- Shade that's already there isn't counted as new. The two add up to what all of the blocks take
  together [2]. No garden that loses light, with or without the unbuilt approvals, is left out.
- Existing shade is from every building and every approval that hasn't lapsed, and from nothing
  else [3]. The share alone is measured beside every building, and nothing else.
- A loss has each day of the table and no other, with the figures from that day's rows. It has each of
  the garden's standards, whose areas equal a count of the cells that get its minutes. A garden that's
  left out has no standard breached.
- A design passes exactly when, either way, no garden loses more than its allowance or has a standard
  breached. So a garden with no standard is judged by its allowance alone.
- In the district as it was studied, a design passes at the suggested height, and so breaches no
  standard [9]. It passes at no greater height up to its own, and none above its own is suggested.

**Proved of every change that any route saves,** by `State.rules` and src/procedure.stet:
- A study that's saved is of the project's own blocks, in the district as it is at that change. So are
  the losses on which a project is decided.
- A revision or a reassessment opens a period for each garden that the last study didn't list, or that
  has new shade where it had none [4].
- It opens one for an affected garden's new owner.
- It opens one for a new or a worse breach, unless it's a minor revision and the owner's period is on
  record as having opened on breaches as bad.
- A period opens for the office's full term, and its end never moves earlier, whatever the revision [5].
  Nothing is decided while one is open [5].
- A revision is minor exactly when it's within 0.5 m of the base design, and only one that isn't takes
  the base design's place [11]. Each `revised` action in the history says truly whether it was minor.
- A design that takes more than a garden's allowance is decided only after the present owner has had a
  whole period, and has kept the garden since [6]. It's approved only within an exception that names
  the garden and allows that loss and height [7].
- A design that takes a garden below a standard, or further below, is decided only after such a period
  too. It's approved only within an exception that names that garden and day, and allows the area that
  it leaves [6, 7].
- A design with a significant loss is decided only after every owner who loses light has had a whole
  period, on a share at least as large as it takes [6]. That leaves out a project that had passed an
  owner over before there was this rule, until its next version.
- No change leaves a standard without its day and its minutes in the sun table.
- Only a reviewer returns or recommends, and only the panel grants or refuses. Neither is the
  applicant or an affected owner [10], and the panel's member isn't whoever sent it to the panel.
- An exception is granted only for gardens that the project's study lists [8], for standards that it
  shows, and for at most one approval term.
- An exception keeps the plots that its gardens had at the grant, and approves no design that shades a
  garden which it names, unless that has the same plots [8]. Older exceptions kept none, and are left out.
- An approval is for the office's term, or for its exception's. Until it lapses, the only changes are
  its applicant's withdrawal, and its completion, which leaves a building of the same blocks. A
  project that's lapsed, built, refused or withdrawn never changes again [3].
- A comment is from the garden's present owner, in an open period from since they last got it.
- Only the office changes roles and the district, only the applicant changes a design, and a project's
  history only grows.
- A plain member adds nothing to the register but comments, and changes to a project that's already
  theirs.

Each change is checked against those rules as it's saved too, except that no study is made again, and
no new period is compared with its garden or its loss.

Rules 6, 7 and 10 hold with all of the unbuilt approvals standing, and with none, but they have
these gaps:
- They go by the district on the day that a design is decided. It can still come to take more light or
  sunlit area if a building is pulled down or put up, or if just some of the approvals are built.
- The owner's period may have been for the base design, or for any minor revision of it. The design
  that's decided can shade other cells than the one that they were asked about.
- A change of owner from before the service counted them is missed if the garden was handed back.

**Proved to be accepted,** by the functions that the routes call:
- An owner with an open period on an undecided project can comment, up to the quota, and the comment
  is saved.
- A fair review, refusal or exception is taken, and only for the project's current version. An
  exception that keeps to its study and the term is saved with the limits that it's given.
- A recommendation approves a design that passes, or that fits an exception which hasn't lapsed. A new
  exception approves a design that fits it.
- A revision, a reassessment, a withdrawal and a completion are taken at just the stages that allow
  them, and a revision only up to the quota.
- A minor revision opens periods in just the four cases under "Minor revisions", and leaves every other
  period as it was.

The proofs take the store's word for its tables and indexes, and for who is signed in. They go by the
machine's clock, so setting that back can bring a lapsed approval back. They say nothing about speed.
Each submission, revision, reassessment and decision makes a study, and fails if that needs over 30 s.

**Only tested:**
- Turning angles into directions, and that the formula for a shadow is no larger than the real one.
  Both are compared with a model that follows each line to the sun.
- That a study takes each row's minutes and day from the sun table as they were given.
- That a period keeps a true record of the breaches that it opened on.
- That the history names each action rightly, as when a revision is recorded as `revised`.
- That a route accepts a valid request, passes on the blocks, the version and the limits that were
  sent, and replies with the right status, figures, `minor` and notices. src/procedure.tests compares
  the server with a plain model of the review, through generated steps and restarts.
- Who may ask for a reassessment, that a guest gets nothing, and that a project's map leaves the
  project out of the existing shade.
- That a map uses the day that's asked for, and that the order of rows and standards never outdates a
  study.
- That a new office is the only one, and a replaced one has no powers, role or sessions [12].
- Who may try a study. It's proved that a trial or a submission is studied only after that check. A
  revision is studied before its sender is checked, so any member can cause that work.
- That a reassessment opens no more periods than it has to, as when the base design's period counts.
- That a study which was saved with one share has it for both, and that an older design isn't minor.
- That a study is made again if the district changes under it, that `district_changed` saves nothing,
  and that a retried request is done once.
- That one member's studies leave room for another's. It's proved that every study waits for a turn,
  but not how turns are given out.

**Only checked at run time:** an applicant's quota of projects, and the sizes in a request, which
include a table's days and their minutes.

## How long a study takes
These times are from a slow machine, with 500 sun positions. They're only measured, by the two scripts
below or by hand.

Far houses, and the distance between a garden's plots, hardly matter. One block takes 0.2 s beside 200
allotments among 160,000 houses, and 1 s or less beside 50 pocket parks or a diagonal park with four
standards. Two million houses add less than half a second. test/scale.py holds such studies to 5 s.

What takes time is the ground that a design shades, and most of all the depth of its plots from north to
south. A standard adds to that, and so does an unbuilt approval, since the garden is then measured both
ways. These can take over 5 s:

| Shape or size | One block | 50 tall blocks |
|-|-|-|
| A square 10-hectare park, with four standards on all 500 rows | 0.5 to 5 s | 3 s, or 11 s beside an approved copy |
| One plot of 100 m by 1,000 m deep, with those standards | 9 s | 8 s |
| 50 plots side by side, each 8 m by 250 m deep, with those standards | 1 s | 9 s |
| 50 plots side by side, each 2 m by 1,000 m deep | 11 s, or over 30 s with the standards | over 30 s |
| A design that shades 8,000 allotments, each with the standards | 13 s | 13 s |

Each garden that's shaded adds its own time. So a study passes 5 s at about 3,000 allotments, or at a few
10-hectare parks, and one that needs more than 30 s fails. test/run.py takes the built server through a
review beside such a park, in a town of 10,000 blocks and 200 gardens.
