# Notes

## Open questions
- **Should rule 8 hold when just some of the approvals are built?** A design is judged with all of them
  standing and with none, as the ticket asks. Take two approvals that each shade a tenth of a garden,
  and a design that covers the first one's tenth and one more. It passes, with 12.5% and 20%. If only
  the second is built, it takes 22.23%. The alternative is to judge its shade alone against the light
  that all of the approvals leave, which would also fail some designs that could never take so much.

## Rules that must always hold
1. A patch of my garden that several buildings shade at once loses that time only once.
2. I'm never blamed for shade that's already there. A building's is in neither of my shares, and an
   approval's is never my new shade.
3. An approved project counts as existing shade until its approval lapses, and not after, unless it's
   been built.
4. If a revision takes any sunlight from my garden, with or without the unbuilt approvals, and the
   design before it took none, I get a comment period. Nothing is decided while my period is open.
5. No design that takes a significant share of my garden's sunlight is approved unless I've had my
   comment period, and the design is within the limits of an exception from the panel.
6. If I cut my design down to the suggested height, it passes.
7. Nobody reviews or decides a project that's their own, or that shades their own garden.
8. Even if no other approval is ever built, an approved design takes no more of my garden, as it was
   studied, than my allowance or the panel's limit. Approvals from before `percent_lost_alone` stand.
9. Nobody grants a loss on a garden that the study doesn't list.
10. If a design takes a significant share of my garden, it's decided only after I've owned the garden
    through a whole comment period.

## Other rules
- A cell whose center is exactly on a shadow's edge is in shade, and so is one under a block.
- A garden's allowance is 20%, unless the office sets another. It's for each project, and there's no
  cap on the total of separate ones.
- A percentage lost is rounded up to two places. A loss of exactly the allowance passes.
- A study that was saved before `percent_lost_alone` shows its `percent_lost` for both. If the true
  share is another, an undecided project needs a reassessment or a revision before it's decided.
- A design gets no credit for sunlight that it gives back. A building counts until the office removes
  it, even if the design would replace it.
- Gardens may overlap, as a playground does a park, and each is judged by itself. One garden's plots
  may not.
- A project's study, with its suggested height, is from when it was last submitted, revised or
  reassessed. Its map of cells is always of the district as it is now.
- A garden is "previously unaffected" if the project's last study didn't list it, even if an earlier
  one did. One that it did list isn't, even if its owner was never told.
- A reassessment opens a period for a garden that's newly listed, has new shade where it had none, or
  has a new owner. If any loss is significant, it also opens one for each owner who hasn't had one for
  this revision at so large a share. If any figure has changed, even just the suggested height, the
  project gets a new version, and one that was before the panel goes back to review. A garden's new
  name isn't such a change, so a study keeps the name that the garden had when it was made.
- Every change of a garden's owner makes a new owner, even a change back. Their period starts at the
  next reassessment or revision. Until then, nothing is decided on a project that lists the garden, and
  they can't comment in a period from before. Saving a garden with its present owner is no handover.
- A design can't be returned until its periods have closed, and an owner can't close one early.
- Owners find their periods at `GET /notices`. No mail is sent. A former owner can't comment.
- Every approval needs a reviewer. The panel decides outside this service, and one member records it.
- A revision that passes is free of its exception, even if it's taller than the panel allowed.
- An exception has to name each garden with a significant loss. Any other keeps its allowance. An
  approval under an exception lapses when the exception does, which by default is one approval term
  after it's granted.
- An exception gets 400 `unknown_garden` if it names a garden that has been removed, or that the
  project's study doesn't list, and 400 `too_long` if it would last more than one approval term. Both
  come before any 409. One that was granted before these limits stands.
- An approved project can't be revised, and a lapsed one can't be recorded as built. Either takes a
  new project. Lapses and periods go by the machine's clock, so setting that back undoes a lapse.
- A built project becomes a building with the same id.
- Someone who's made a plain member again can still revise, reassess and withdraw their own projects.
  If they repeat an earlier submission under its `Idempotency-Key`, they get its first reply.
- Accounts and projects are never deleted, since the register refers to them.
- Sizes: 500 sun positions, 50 blocks in a design or a building, 50 plots and 100,000 m² in a garden,
  1,000 m for any length, and 100 km from the origin. Blocks are given to the centimeter, angles to a
  hundredth of a degree, and plots in whole meters. A name has up to 120 characters, and a comment or
  a reason 4,000.
- Quotas: 1,000 projects for an applicant, 100 revisions for a project, and 20 comments in a period.
- A member's studies and maps are made one at a time, including those for a submission or a decision.
  One that has waited 20 s for its turn gets 429 `too_many_studies`, and saves nothing.
- A request that needs more than 30 s fails and saves nothing. So does one whose district changes
  during three studies in a row, with 409 `district_changed`.
