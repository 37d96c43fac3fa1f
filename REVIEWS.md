# Reviews

## 2027-01-09, at dc001fb
One bug, which is slowness that leaves a project stuck. I saw no wrong figure, panic or lost data.

### Bug: a garden whose plots are far apart stops an ordinary project
**Input.** All of it is within NOTES.md's sizes.
- The town is the 10,000 houses of test/run.py, without its yards or its park. The sun table is that
  script's `in_days(sun_table()["positions"], 4)`.
- One garden is an owner's pocket parks, 11,925 m² in all: a plot of 30 by 30 at (0, 0), and 49 of 15 by
  15 at (-1895 + 560 i, -1895 + 560 j), for i and j from 0 to 6. It has a standard of 600 minutes and 70%
  on each of `Day 0` to `Day 3`.
- Ann submits one block at (0, -30), 60 wide, 20 deep and 40 high.
- She then submits a shed at (-15, 0), 10 by 10 and 3 high. It passes, and a reviewer approves it.
- Once the first project's period has closed, the reviewer recommends it. Ann tries to reassess it, and
  to send its block again as a revision and as a trial study.

**The right answer** is a reply to each in a few seconds, starting with 409 `study_outdated` if the shed
changed the figures. On the same machine, with the shed approved, that block's study takes 0.1 s if the
same 50 plots and standards are registered as 50 gardens, and 0.7 s beside a square 10-hectare park.
README.md warns only of long, thin plots.

**What it did.** The first submission took 19 s. After the shed's approval, the recommendation, the
reassessment and the revision each ran for 30 s and got 503 `unavailable`, and the trial study got 504.
So the project can't be decided or brought up to date.

Smaller cases are slow too: 13 s with one standard, and 4 s with none. So is a connected park that runs
diagonally, as along a river. One of 50 plots of 50 by 40 at (40 i, 40 i), with the four standards and a
small approval beside it, took 24 s. This machine studies test/run.py's towers in about half the time
that README.md gives.

### For the owner to decide
README.md or NOTES.md allows each of these, and I saw each happen. A wall is as in TICKET.md's cases.
1. **A minor revision can take far more light, with no period.** Under a sun 10° high, raising a block
   from 9 m to 9.5 m took a garden of 10 by 4 from 25% to 75%. After a building was pulled down, sending
   the same wall again took one from 40% to 70%, and cleared `study_outdated`. After the office redrew a
   garden, it went from 10%, which wasn't significant, to 100%. Each went to the panel, and no owner had
   a notice. This is NOTES.md's second open question.
2. **An applicant can keep the neighbors out of a consultation.** Two walls, of 2.4 m and 2 m, take 20%
   from each of two gardens, and pass. A minor revision to 2.6 m takes 30% of the first, and only its
   owner gets a period. The panel approved it, and the second owner could never comment. A first design
   with a significant loss opens a period for both.
3. **A new owner can be passed over.** A design took 60% of one garden and 20% of another, which changed
   hands during its period. Ann sent the same blocks again. The project stayed `commenting`, but the new
   owner got 409 `no_comment_period` and the former one 403. A reassessment opened nothing, and the
   design was approved. The earlier ticket on handovers promised a new owner a full period.
4. **Some minor revisions still cost three weeks.** Raising the 6.2 m wall to 6.6 m goes from 60% to 70%.
   If that worsens a breach, the open period is replaced by a full one for revision 2 (NOTES.md's first
   open question). With no standard it opens none, but then case 6's reassessment does, though the
   share is still 70%. The ticket says that the base design's period counts there.
5. **Anyone who signs up can have any blocks studied.** A plain member's `POST /studies` gets 403 at
   once. The same blocks, sent to `POST /projects/none/revisions`, get 404 only after a whole study, 3 s
   for the largest design. They see no figures. README.md names only maps as a way to slow others.
6. **Long, thin plots time out, as README.md says.** With 50 plots of 2 by 1,000 m and four standards,
   a study of even one block got 504.
7. **An approval can come to take nearly everything.** A 9 m wall, wholly in a building's shade, was
   approved with no garden listed. Once the building was removed, the wall shaded 90% of the garden.
   Five passing walls, built in turn, left a garden with no standard 40% of its light.

### What else I tried, and found right
- 150 random scenes against my own tracing of each line to the sun, with cells on shadows' edges and suns
  at 0.01° and 90°. The totals, the sunlit areas and the maps all agreed.
- Odd numbers, dates, fields, ids and names of days, and paging through a history of 300 actions.
- Eight copies of a revision at once under one key, a repeat after a restart, and two overlapping
  projects recommended at once. A repeat whose first reply was over 1 MiB (800 gardens and 12 days) is
  done once, but gets 409 `already_done` in place of that reply.
- A kill during submissions, a lapse while the server was down, and a journal cut in half. After a clean
  stop the server refuses that journal, and after a kill it starts and logs what it cut off.
- Data from three earlier builds (4a77f3f, bf5597c and bb756dd), with projects at six stages. It opens
  with the same figures and history, and the projects can be taken on from there.
