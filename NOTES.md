# Notes

## Open questions
The spec leaves these open. Each says what was chosen.

- **What is a significant loss?** More than a garden's allowance, which is 20% of the sunlight that
  it has now, unless the planning office sets another. Several projects can each take just under
  that, one after another. There's no limit on their total.
- **Does a design with no significant loss need a reviewer?** Yes, though not the panel. Anyone can
  sign up, and an approval counts as existing shade for everyone else, so none is automatic.
- **What is a "previously unaffected" garden?** One that the project's last study didn't affect, even
  if an earlier one did.
- **How does the panel decide?** Outside this service. One of its members records the decision.
- **What if an approval lapses after a neighbor was approved in its shade?** The neighbor's approval
  stands. Only designs that are still undecided are measured again.

## Rules that must always hold
1. A patch of my garden that several buildings shade at once loses that time only once.
2. I'm never blamed for shade that's already there.
3. An approved project counts as existing shade until its approval lapses, and not after, unless it's
   been built.
4. If a revision takes any sunlight from my garden, and the design before it took none, I get a
   comment period. Nothing is decided while my period is open.
5. No design that takes a significant share of my garden's sunlight is approved unless I've had my
   comment period, and the design is within the limits of an exception from the panel.
6. If I cut my design down to the suggested height, it passes.
7. Nobody reviews or decides a project that's their own, or that shades their own garden.
