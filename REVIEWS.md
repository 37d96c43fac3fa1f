# Reviews

## 2027-01-09, at dc001fb
One bug, which is slowness that leaves a project stuck. I saw no wrong figure, panic or lost data.

### Bug: a garden whose plots are far apart stops an ordinary project
**Input.** All of it is within NOTES.md's sizes.
- The town is the 10,000 houses of test/run.py, without its yards or its park. The sun table is that
  script's `in_days(sun_table()["positions"], 4)`.
- One garden is an owner's pocket parks, 11,925 m² in all: a plot of 30 by 30 at (0, 0), and 49 of 15 by
  15 at (-1895 + 560 i, -1895 + 560 j), for i and j from 0 to 6. It has a standard of 600 minutes and 70%
  on each of `Day 0` to `Day 3`.
- Ann submits one block at (0, -30), 60 wide, 20 deep and 40 high.
- She then submits a shed at (-15, 0), 10 by 10 and 3 high. It passes, and a reviewer approves it.
- Once the first project's period has closed, the reviewer recommends it. Ann tries to reassess it, and
  to send its block again as a revision and as a trial study.

**The right answer** is a reply to each in a few seconds, starting with 409 `study_outdated` if the shed
changed the figures. On the same machine, with the shed approved, that block's study takes 0.1 s if the
same 50 plots and standards are registered as 50 gardens, and 0.7 s beside a square 10-hectare park.
README.md warns only of long, thin plots.

**What it did.** The first submission took 19 s. After the shed's approval, the recommendation, the
reassessment and the revision each ran for 30 s and got 503 `unavailable`, and the trial study got 504.
So the project can't be decided or brought up to date.

Smaller cases are slow too: 13 s with one standard, and 4 s with none. So is a connected park that runs
diagonally, as along a river. One of 50 plots of 50 by 40 at (40 i, 40 i), with the four standards and a
small approval beside it, took 24 s. This machine studies test/run.py's towers in about half the time
that README.md gives.

### For the owner to decide
README.md or NOTES.md allows each of these, and I saw each happen. A wall is as in TICKET.md's cases.
1. **A minor revision can take far more light, with no period.** Under a sun 10° high, raising a block
   from 9 m to 9.5 m took a garden of 10 by 4 from 25% to 75%. After a building was pulled down, sending
   the same wall again took one from 40% to 70%, and cleared `study_outdated`. After the office redrew a
   garden, it went from 10%, which wasn't significant, to 100%. Each went to the panel, and no owner had
   a notice. This is NOTES.md's second open question.
2. **An applicant can keep the neighbors out of a consultation.** Two walls, of 2.4 m and 2 m, take 20%
   from each of two gardens, and pass. A minor revision to 2.6 m takes 30% of the first, and only its
   owner gets a period. The panel approved it, and the second owner could never comment. A first design
   with a significant loss opens a period for both.
3. **A new owner can be passed over.** A design took 60% of one garden and 20% of another, which changed
   hands during its period. Ann sent the same blocks again. The project stayed `commenting`, but the new
   owner got 409 `no_comment_period` and the former one 403. A reassessment opened nothing, and the
   design was approved. The earlier ticket on handovers promised a new owner a full period.
4. **Some minor revisions still cost three weeks.** Raising the 6.2 m wall to 6.6 m goes from 60% to 70%.
   If that worsens a breach, the open period is replaced by a full one for revision 2 (NOTES.md's first
   open question). With no standard it opens none, but then case 6's reassessment does, though the
   share is still 70%. The ticket says that the base design's period counts there.
5. **Anyone who signs up can have any blocks studied.** A plain member's `POST /studies` gets 403 at
   once. The same blocks, sent to `POST /projects/none/revisions`, get 404 only after a whole study, 3 s
   for the largest design. They see no figures. README.md names only maps as a way to slow others.
6. **Long, thin plots time out, as README.md says.** With 50 plots of 2 by 1,000 m and four standards,
   a study of even one block got 504.
7. **An approval can come to take nearly everything.** A 9 m wall, wholly in a building's shade, was
   approved with no garden listed. Once the building was removed, the wall shaded 90% of the garden.
   Five passing walls, built in turn, left a garden with no standard 40% of its light.

### What else I tried, and found right
- 150 random scenes against my own tracing of each line to the sun, with cells on shadows' edges and suns
  at 0.01° and 90°. The totals, the sunlit areas and the maps all agreed.
- Odd numbers, dates, fields, ids and names of days, and paging through a history of 300 actions.
- Eight copies of a revision at once under one key, a repeat after a restart, and two overlapping
  projects recommended at once. A repeat whose first reply was over 1 MiB (800 gardens and 12 days) is
  done once, but gets 409 `already_done` in place of that reply.
- A kill during submissions, a lapse while the server was down, and a journal cut in half. After a clean
  stop the server refuses that journal, and after a kill it starts and logs what it cut off.
- Data from three earlier builds (4a77f3f, bf5597c and bb756dd), with projects at six stages. It opens
  with the same figures and history, and the projects can be taken on from there.

## 2027-01-09, at 7724666
A second review of the same code, which looked where the first didn't. One more bug, which is slowness
again, on other input. I saw no wrong figure, panic or lost data.

### Bug: in a large city, no building can be proposed beside an allotment site
**Input.** NOTES.md sets no limit on the number of buildings or gardens. There are no days, standards or
approvals, and each garden is one small plot.
- The sun table is test/run.py's `sun_table()`.
- The city is 16 km across, with 159,970 houses, registered 50 to a building. Each is 25 by 25 and 20
  high, at every x and y in `range(-8000, 8000, 40)`, except where -40 < x < 200 and -120 < y < 130.
- That gap has 200 allotments, each a garden of 10 by 12 at (10 i, 12 j), for i below 20 and j below 10.
- Ann submits one block at (50, -60), 50 by 50 and 100 high.

**The right answer** is 201 within a few seconds, with 200 losses and a `suggested_height` of 7.03. That
takes 0.9 s with just the houses of `range(-1000, 1000, 40)`. It also takes 0.9 s to study the block in
the whole city, if the same ground is one garden of 200 by 120. README.md warns only of long, thin plots.

**What it did.** The submission ran for 30 s and got 503 `unavailable`, and a trial study got 504. A block
only 15 m high (60 by 20, at (50, -30)) got 503 too.

Smaller cities are slow, though the houses that they add change no figure:

| Houses | 2,470 | 9,970 | 39,970 | 89,970 | 122,470 |
|-|-|-|-|-|-|
| Submission | 0.9 s | 2.3 s | 7.5 s | 21 s | 27 s |

At the last size, a project from before the city was entered got 503 for its review, its reassessment
and its revision. With 800 allotments, the block takes 10 s among only 10,000 houses.

### For the owner to decide
No document rules these out, and I saw each happen. A wall is as in TICKET.md's cases.
1. **The office's account can't be secured once its password leaks.** No route changes a password. After
   a restart with a new `OFFICE_PASSWORD`, only the old one works. A new `OFFICE_NAME` adds a second
   office, which got 200 and `"role": "member"` for making the first a plain member. The first then
   deleted a garden. `GET /me` shows an office's role as `member` all along.
2. **An exception outlasts the garden that it was granted for.** The panel allowed a loss of 10%, and 40
   sunlit cells of a garden's 100, which left a 7 m wall `over_limits`. The office then redrew the garden
   as 100 by 10, so its standard needed 500 cells. A revision 100 m wide and 9 m high left 100, a tenth
   of the garden. After the owner's period, a recommendation approved it without the panel. Likewise, a
   new owner's objection never reached the panel, since the revision fitted the limits from before.
3. **A mistaken decision can't be corrected.** The panel got 409 `wrong_stage` for a second exception on
   an `over_limits` project, and for refusing an approved one. Only the applicant can withdraw an
   approval, so one given in error counts as shade for its whole term.
4. **Someone who has lost the applicant's role can use up the disk.** A plain member's reassessment of
   their own project changes nothing, but its reply is stored if it has a new `Idempotency-Key`. With 50
   gardens and 12 days, 3,000 of them added 264 MB in 9 s, and nothing to the history. The library allows
   100,000 keys a day, which would be about 9 GB. Comments still worked, but I didn't fill the disk.
5. **The office's routine work can stop submissions anywhere.** While it added a building 127 km away
   each second, test/run.py's towers got 409 `district_changed`, which NOTES.md allows.
6. **A removed garden's period still holds a project up.** After the removal and a reassessment, the study
   listed no garden and nobody could comment, but a recommendation got 409 `comments_open`.

### What else I tried, and found right
- A design that shades 8,000 gardens of 300 owners, each with four standards, from submission to
  exception. No step took over 1.4 s, with no buildings nearby.
- Notices and the filter by status, with one open project behind 12,000 others, and the 1,001st project.
- Sixteen applicants' studies at once beside steady reads, 30 of one member's, and 30 callers who hung
  up. With 48 applicants at once, a few got 503. Of 40 comments at once, just 20 were taken.
- A logout, a loss of role and a withdrawal, each during a study. Each stopped the write.
- A journal that couldn't grow (507, and then recovery with nothing lost), and two servers on one folder.
- Repeated JSON keys, odd comments, days' names in a map's query, the settings, and README.md's example.
- Nine 10-hectare parks with four standards each, registered from near to far and from far to near.

I didn't try setting the clock back, or a handover from before handovers were counted.
