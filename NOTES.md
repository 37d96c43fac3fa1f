# Notes

## Rules that must always hold
1. A patch of my garden that several buildings shade at once loses that time only once.
2. I'm never blamed for shade that's already there. A building's is in neither of my shares, and an
   approval's is never my new shade.
3. An approved project counts as existing shade until its approval lapses, and not after, unless it's
   been built.
4. If a revision takes any sunlight from my garden, with or without the unbuilt approvals, and the
   design before it took none, I get a comment period.
5. No revision cuts my comment period short, and nothing is decided while it's open.
6. If my garden's loss is significant, the design is decided only after I've owned the garden
   through a whole comment period. If anyone's loss is significant, it's never decided on a larger share
   of my garden than I was asked about. A project that had passed me over before that was a rule comes
   under it at its next revision, or reassessment that changes a figure.
7. An approved design takes no more of my garden, as it was studied, than my allowance, and doesn't take
   it below a standard or further below, unless it's within the limits of an exception from the panel.
   That holds however many other projects are approved, and even if none of them is ever built.
   Approvals from before `percent_lost_alone` stand.
8. Nobody grants a loss on a garden that the study doesn't list, and an exception's limits apply only to
   the plots that they were granted for. Exceptions from before either rule stand.
9. If I cut my design down to the suggested height, it passes, and so breaches no standard.
10. Nobody reviews or decides a project that's their own, or that shades their own garden.
11. Small steps never add up: a design that's shown as minor is within 0.5 m of its base design.
12. A replaced office keeps none of its powers.

## Other rules
### Studies
- A cell whose center is exactly on a shadow's edge is in shade, and so is one under a block.
- A percentage lost is rounded up to two places. A loss of exactly the allowance passes.
- An allowance is for each project. Only a garden's standards cap the total of separate ones.
- A design gets no credit for sunlight that it gives back. A building counts until the office removes
  it, even if the design would replace it. A built project becomes a building with the same id.
- Gardens may overlap, as a playground does a park, and each is judged by itself. One garden's plots
  may not.
- A garden that the design takes nothing from isn't listed, even if it falls short of a standard.
- "March" and "march" are different days, and replies list days in the order of their names. A map for an
  empty `?day=` gets 400 `unknown_day`.
- Saving a garden without `standards` removes them.
- A project's study, with its suggested height, is from when it was last submitted, revised or
  reassessed. Its map of cells is always of the district as it is now.
- A study that was saved before `percent_lost_alone` shows its `percent_lost` for both. If the true
  share is another, an undecided project needs a reassessment or a revision before it's decided.
- If a reassessment changes any figure, even just a day's or the suggested height, the project gets a
  new version, and one that was before the panel goes back to review. Otherwise it changes nothing, and
  opens no period. A garden's name isn't a figure, so a study keeps the name from when it was made.

### Comment periods
- A garden is "previously unaffected" if the project's last study didn't list it, even if an earlier
  one did. One that it did list isn't, even if its owner was never told.
- A breach is new unless it was shown for the same day, minutes and percent. It's worse if it has a
  smaller `after` or `after_alone`. A period from before there were minor revisions didn't record its
  breaches, so it excuses none.
- Every change of a garden's owner makes a new owner, even a change back. Saving a garden with its present
  owner doesn't. A new owner can't comment until a reassessment or a revision opens their own period.
- An owner can't close a period early, and no mail is sent about one.

### Decisions
- The panel decides outside this service, and one member records it.
- A revision that passes is free of its exception, even if it's taller than the panel allowed.
- An exception has to name each garden with a significant loss, and any other keeps its allowance. Unless
  it has a `lapses_at`, it lapses one approval term after it's granted. An approval under it lapses when
  it does.
- An exception's figure in `min_sunlit` takes the place of `needed`, even if it's larger, and still does
  if the office edits that day's standard. A standard that it doesn't name applies in full. An approval
  that has been given stands, whatever standards come later.
- A garden is redrawn if its list of plots has changed, even to cover the same ground. One that's been
  drawn back as it was at the grant isn't. A redrawing that changes no figure doesn't outdate a study.
- An exception gets 400 `unknown_garden` if it names a garden that has been removed, or that the
  project's study doesn't list, 400 `unknown_day` for a day on which that study shows the garden no
  standard, and 400 `too_long` if it would last more than one approval term. They come in that order,
  and before any 409. One that was granted before these limits stands.

### Members and limits
- Someone who's made a plain member again can still revise, reassess and withdraw their own projects.
  If they repeat an earlier submission under its `Idempotency-Key`, they get its first reply.
- A replaced office can still log in, and the new office may give it a role. It keeps its own gardens and
  projects.
- Accounts and projects are never deleted, since the register refers to them.
- The list of projects shows neither `minor` nor `revision`.
- Sizes: 500 sun positions, 50 blocks in a design or a building, 50 plots and 100,000 m² in a garden,
  1,000 m for any length, and 100 km from the origin. Blocks are given to the centimeter, angles to a
  hundredth of a degree, and plots in whole meters. A name has up to 120 characters, and a comment or
  a reason 4,000. A request has up to 128 KiB, or 1 MiB for a sun table or an exception.
- Quotas: 1,000 projects for an applicant, 100 revisions for a project, and 20 comments in a period.
- A member's studies and maps are made one at a time, including those for a submission or a decision.
  One that has waited 20 s for its turn gets 429 `too_many_studies`, and saves nothing.
