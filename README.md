# Garden Sunlight Review

This HTTP service works out how much sunlight a proposed building would take from shared gardens and
playgrounds. A planning office describes its district, and an applicant submits a design as a few simple
blocks. The service separates the design's new shade from the shade that's already there, and suggests a
height that would pass. If a loss is significant, the gardens' owners comment, a reviewer returns or
recommends the design, and a panel decides whether to grant an exception.

## Studying a design
Build the service and start it. The first start creates the planning office's account.

    stet build
    OFFICE_NAME=office OFFICE_PASSWORD='a long password' tmp/main

Then run this in another terminal. It needs bash, curl and jq.

```sh
api() { curl -s "127.0.0.1:8080$3" -X "$2" -H "Authorization: Bearer $1" ${4:+--json "$4"}; }
enter() { curl -s "127.0.0.1:8080$1" -d "name=$2&password=a+long+password" | jq -r .token; }
office=$(enter /login office) olga=$(enter /join olga) ann=$(enter /join ann)

# The office supplies the sun's positions, and registers Olga's playground of 30 by 20 meters.
api $office PUT /sun '{"positions": [
  {"azimuth": 135, "altitude": 30, "minutes": 120},
  {"azimuth": 180, "altitude": 40, "minutes": 120},
  {"azimuth": 225, "altitude": 30, "minutes": 120}]}' > /dev/null
api $office POST /gardens '{"name": "Elm Playground", "owner": '$(api $olga GET /me | jq .id)',
  "plots": [{"x": 0, "y": 0, "width": 30, "depth": 20}]}' > /dev/null

# It admits Ann as an applicant, and she proposes a block 24 meters high to the south.
api $office PUT /members/$(api $ann GET /me | jq -r .id)/role '{"role": "applicant"}' > /dev/null
api $ann POST /projects '{"name": "Mill House",
  "blocks": [{"x": 0, "y": -20, "width": 30, "depth": 15, "height": 24}]}' |
  jq '{status} + (.study | {passes, suggested_height}
    + (.losses[0] | {existing_shade, sunlight_before, new_shade, percent_lost}))'
```

It prints:

```json
{
  "status": "commenting",
  "passes": false,
  "suggested_height": 7.97,
  "existing_shade": 0,
  "sunlight_before": 216000,
  "new_shade": 146400,
  "percent_lost": 67.78
}
```

Sunlight is counted in *cell-minutes*, each of which is a minute of sun on a square meter. No building
shades the playground yet, so its `existing_shade` is 0, and its `sunlight_before` is all 360 minutes on
each of its 600 cells. The design's `new_shade` takes 67.78% of that. A garden's *allowance* is 20% unless
the office sets another, so this loss is *significant*, and the design doesn't pass. It would pass if it
were cut down to the `suggested_height` of 7.97 m. The project is `commenting`, which means that Olga has
21 days to comment before anyone can decide on it.

## What's proved, and what's tested
`stet prove` checks the proofs, and `stet test --scripts` runs the tests. The numbers in brackets are
those of the rules in NOTES.md, and the reference below explains the other terms.

**A study is proved right,** for any blocks, gardens and directions of the sun.
- Its figures, and each cell of a map, equal a count of each cell, however many blocks shade it [1]. No
  garden that loses light is left out.
- Shade that's already there is never counted as new [2]. It comes from every building and every approval
  that hasn't lapsed, and from nothing else [3].
- A design passes exactly when no garden loses more than its allowance or has a standard breached.
- The suggested height is the greatest, up to the design's own, at which it passes [9].

**It's proved that no route saves a change that breaks these rules.**
- A project's study, and each decision on it, go by its own blocks and the district at that moment.
- A revision or a reassessment opens a period for each garden that it newly affects [4], or that has a new
  owner. So it does for a new or a worse breach, unless a minor revision is excused that.
- A period opens for the garden's present owner, and only they comment in it, while they keep the garden.
  It lasts its full term, and nothing is decided while it's open [5].
- A design with a significant loss is decided only after every affected owner has had a whole period, on
  so large a share [6]. It's approved only within the limits of an exception [7].
- An exception is granted only for the gardens and standards in its study, and for one approval term at
  most. It applies only to the plots that it was granted for [8].
- Only a reviewer returns or recommends, and only the panel grants or refuses. Neither is the applicant or
  an affected owner [10], and the panel's member isn't whoever sent the design to the panel.
- A revision is minor exactly when it's within 0.5 m of the base design, and the history says so [11].
- Until an approval lapses, it can only be withdrawn by its applicant or recorded as built. A project
  that's lapsed, built, refused or withdrawn never changes again, and a history only grows.
- Only the office changes roles and the district, and the sun table keeps each standard's day and minutes.
  Only the applicant changes a design. A plain member only comments, or acts on their own projects.

**A fair request is proved to be accepted,** by the functions that the routes call. That covers a comment,
a decision, a revision, a reassessment, a withdrawal and a completion, at the stages and within the quotas
that allow them. A recommendation approves a design that passes or fits an exception that's in force,
and a minor revision opens no period that it needn't.

**The proofs have these gaps.**
- They leave out the older projects, approvals and exceptions that NOTES.md's rules do. They also miss a
  garden that was handed over and back before the service counted handovers.
- They go by the district on the day of a decision, with all of the unbuilt approvals or none. A design can
  come to take more if a building is pulled down or put up, or if just some approvals are built.
- An owner's period may have been for the base design or any minor revision of it, so the design that's
  decided can shade other cells than they were shown.
- They trust the store, the sign-in and the machine's clock. Setting that back can undo a lapse.

**These are only tested.**
- A row of the sun table becomes the right direction, day and minutes, and a shadow is no larger than the
  real one. The shadows are compared with a model that follows each line to the sun.
- A route passes on what was sent, and replies with the right status, figures, map and notices. The server
  is compared with a plain model of the review, through generated steps and restarts.
- The history names each action rightly, and a period keeps a true record of its breaches. No needless
  period is opened by a base design or a reassessment, and the order of the sun table's rows or of a
  garden's standards never outdates a study.
- A guest gets nothing, and only the right people try a study or ask for a reassessment.
- A replaced office keeps none of its powers [12].
- Studies and designs from earlier releases still open with the right figures.
- A study is made again if the district changes under it, and a retried request is done once.
- Ordinary studies are quick, and one member's leave room for another's.

An applicant's quota of projects, and the sizes in a request, are checked at run time and not proved.

## Reference

### Settings
| Setting | Default | Meaning |
|-|-|-|
| `HOST`, `PORT` | 127.0.0.1, 8080 | Where the service listens |
| `DATA` | data | The folder for its data |
| `OFFICE_NAME`, `OFFICE_PASSWORD` | | The planning office's account, which is created if no account has that name |
| `COMMENT_PERIOD` | 21d | How long an owner has to comment |
| `APPROVAL_TERM` | 1095d | How long an approval lasts if nothing is built |

### How sunlight is measured
The ground is flat, with x running east and y north, in meters. A block is a box that's square to
those axes, with its southwest corner at (x, y). A garden is one or more such rectangles, called
plots, of 1 m cells. Each row of the sun table has an azimuth (degrees clockwise from north), an
altitude, and the minutes that it stands for. A cell loses those minutes if the line from its center
to the sun touches any block.

Approvals that haven't lapsed cast existing shade, but they may never be built. So a design is measured
twice: `percent_lost` is its share of a garden's light beside the buildings and all of the approvals, and
`percent_lost_alone` is its share beside just the buildings. A study lists the garden as *affected* if it
loses any light either way, and judges the loss by the larger share.

A row may name its `day`. A table has at most 12 days, each of at most 1,440 minutes. The totals use
every row. A loss's `days` has every day of the table, with `sunlight_before`, `new_shade` and both shares
from that day's rows alone. Those aren't judged.

A garden may have up to four `standards`, one for a day. Each says what `percent` of its cells should be
*sunlit*, which is to get at least its `minutes` that day, consecutive or not. A loss's `standards` has
these areas for each, in cells:

| Area | Meaning |
|-|-|
| `needed` | That percent of the garden, rounded up |
| `before`, `after` | Sunlit without and with the design, beside the buildings and the approvals |
| `before_alone`, `after_alone` | The same without the unbuilt approvals |

A standard is `breached` if `after` is below both `needed` and `before`, or `after_alone` is below both
`needed` and `before_alone`. So a garden that already falls short may lose no more sunlit area. A breach
makes a loss significant, however small its share.

Only the blocks that are taller than `suggested_height` have to be cut down to it. It's null if no height
would pass.

### How a project moves
| Status | What happens next |
|-|-|
| `commenting` | Owners comment, until every period has closed |
| `in_review` | A reviewer returns or recommends it. A recommendation approves a design that passes, or that fits its exception. Any other goes to the panel |
| `returned` | The applicant revises it |
| `before_panel` | The panel refuses it, or grants an exception that limits its height, each garden's loss and sunlit area, and how long it has to be built. That approves it if it fits |
| `over_limits` | The applicant revises it to fit the exception |
| `approved` | It counts as existing shade until the office records it as built, or it lapses or is withdrawn |
| `built`, `lapsed`, `refused`, `withdrawn` | Nothing |

The applicant can revise a design at any time until it's approved or refused. The revision is studied
afresh, gets the next `revision` and `version`, and goes back to `commenting`, or to `in_review` if no
period is open.

A decision names the `version` of the project that was read. If the district has changed the
project's losses since its study, even just their `days` or `standards`, or one of its gardens has
changed hands, even there and back, the decision gets 409 `study_outdated`. A *reassessment* then brings
the study up to date.

An exception is for the plots that its gardens had when it was granted. If the study lists a garden that
it names, and that garden now has other plots, the design doesn't fit it. A new name, a new owner or
another order of the same plots makes no difference, and an approval that has been given stands.

### Minor revisions
A project's *base design* is its latest design that wasn't minor, and a first design never is. A
revision is *minor* if it has as many blocks as the base design and, taking them in order, no `x`, `y`,
`width`, `depth` or `height` differs from the base design's by more than 0.5 m. So after a 6.2 m wall,
5.9 m is minor, but a further cut to 5.6 m isn't, and becomes the base design. A project shows `minor`
for its present design, and so does each `revised` action in its history. It's false for any design
that was saved before there were minor revisions.

### Who gets a comment period
If any loss is significant, each affected owner gets a period, unless their latest one was for the base
design or one of its minor revisions, and opened on so large a share. So a new base design with a
significant loss asks every affected owner afresh.

Whether or not the design passes, a revision or a reassessment also opens a period for a listed garden if:
- the last study didn't list it, or its `new_shade` was 0 and no longer is
- it has had a new owner since the last study
- it has a breach that's new or worse since the last study. A minor revision is excused this if the
  owner's period opened on a breach as bad.

Each of those is a full new period, even if another was open. Any other period stays as it was, with its
end, its `revision` and its count of comments. So lowering a block by a minor amount, in an unchanged
district, asks nobody again.

### Routes
Send the `token` from `/join` or `/login` as a bearer token. Any member can read everything. A list
has `items` and `next`, and takes `?from=NEXT&limit=50`. An error has an `error` code and a
`message`. A write that repeats an `Idempotency-Key` header is done only once.

Only those who are *admitted* may submit a project or try a study: the office, and members to whom it
has given the role of applicant, reviewer or panel. Others get 403 `not_admitted`.

| Route | Who | Body |
|-|-|-|
| `POST /join`, `POST /login` | anyone | `name`, `password` |
| `POST /logout`, `GET /me`, `GET /members/:id` | member | |
| `PUT /members/:id/role` | office | `role`: member, applicant, reviewer or panel |
| `PUT /sun` | office | `positions`: [`azimuth`, `altitude`, `minutes`, and optionally `day`] |
| `POST /gardens`, `PUT /gardens/:id` | office | `name`, `owner` (a member's id), `plots`: [`x`, `y`, `width`, `depth`], and optionally `allowance` and `standards`: {day: {`minutes`, `percent`}} |
| `POST /buildings` | office | `name`, `blocks`: [`x`, `y`, `width`, `depth`, `height`] |
| `DELETE /gardens/:id`, `DELETE /buildings/:id` | office | |
| `GET /sun`, `/gardens`, `/gardens/:id`, `/buildings` | member | |
| `POST /studies` (saves nothing) | admitted | `blocks` |
| `POST /projects` | admitted | `name`, `blocks` |
| `GET /projects?status=`, `/projects/:id`, `/projects/:id/history` (has the comments) | member | |
| `GET /projects/:id/shade/:garden?day=` (minutes of shade for each cell, on that day or in all) | member | |
| `POST /projects/:id/revisions` | its applicant | `blocks` |
| `POST /projects/:id/withdrawal` | its applicant | |
| `GET /notices` (what I can comment on now) | owner | |
| `POST /projects/:id/comments` | owner | `garden`, `text` |
| `POST /projects/:id/reassessment` | its applicant, reviewer, panel | |
| `POST /projects/:id/review` | reviewer | `version`, `reason`, `decision`: return or recommend |
| `POST /projects/:id/exception` | panel | `version`, `reason`, `max_height`, `max_percent_lost`: {id of a garden in the study: percent}, `min_sunlit`: {garden's id: {day: cells}} for at least each breached standard, and optionally `lapses_at`, within `APPROVAL_TERM` |
| `POST /projects/:id/refusal` | panel | `version`, `reason` |
| `POST /projects/:id/completion` | office | |

`GET /healthz` needs no token. `GET /me`, `GET /members/:id` and the reply to a change of role show
`office`, true or false, beside the `role`.

A standard's day has to be in the sun table, with at least its minutes. A garden that would break that
gets 400 `bad_standard`, and a table 409 `day_in_use`. A map or an exception for a day that isn't there
gets 400 `unknown_day`.

### Replacing the office
No change of role makes or unmakes an office. If the office's password has leaked or been lost, restart
with an `OFFICE_NAME` that no account has, and a new `OFFICE_PASSWORD`. That account becomes the only
office. Each earlier office becomes a plain member with no role, and its sessions end.

Then log in with the new name, and check that `GET /me` shows `"office": true`. Starting with no name, with
one that's taken, or with a password that isn't accepted changes nobody's powers or password.

What the old office did stays as it is, so look over the gardens, the buildings and the roles that it gave
to others.

### Known limits
- The panel can't amend an exception until a revision brings the project back to it, and only the
  applicant can give up an approval.
- A removed garden's open period still holds a project up, though nobody can comment in it.
- A reassessment that changes nothing still stores its reply under each new `Idempotency-Key`, which
  takes room on the disk.
- Each submission, revision, reassessment and decision makes a study. A change anywhere in the district,
  however far off, starts that study again. If that happens during three studies in a row, the request
  gets 409 `district_changed`, and saves nothing.
- A request that needs more than 30 s fails, and saves nothing.
- Anyone may sign up and ask for maps, and a revision is studied before its sender is checked. So many
  accounts together can slow other people's studies.

### How long a study takes
These times were measured on a slow machine, with 500 sun positions. Far houses, and the distance between a
garden's plots, hardly matter. One block takes 0.2 s beside 200 allotments among 160,000 houses, and 1 s
or less beside 50 pocket parks with four standards. test/scale.py holds such studies to 5 s.

What takes time is the ground that a design shades, and most of all the depth of its plots from north to
south. Each shaded garden adds its own time, and so does a standard or an unbuilt approval. These can take
over 5 s:

| Shape or size | One block | 50 tall blocks |
|-|-|-|
| A square 10-hectare park, with four standards on all 500 rows | 0.5 to 5 s | 3 s, or 11 s beside an approved copy |
| One plot of 100 m by 1,000 m deep, with those standards | 9 s | 8 s |
| 50 plots side by side, each 8 m by 250 m deep, with those standards | 1 s | 9 s |
| 50 plots side by side, each 2 m by 1,000 m deep | 11 s, or over 30 s with the standards | over 30 s |
| A design that shades 8,000 allotments, each with the standards | 13 s | 13 s |
