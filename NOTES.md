# Notes

## Open questions
- **Whose "recorded fitting sizes"?** We take them to be the bike's. A part has to have every size
  that the inspection recorded for that place on the bike, with the same value. It may have more. A
  size that nobody measured on the part doesn't match, and a need with no sizes takes any part of
  its kind.
- **Who counts as having repaired a bike?** Anyone who has ever claimed a fitting or a removal on
  it, even if they handed the job back. Inspecting it doesn't count, and nor does taking a part for
  it off a donor. In a very small workshop this can leave nobody to do a check, which then waits.
- **How firm is a promise?** Until somebody claims the job, the part may be promised to another bike
  instead, if that gets a bike rolling sooner or saves stripping one. Once it's claimed, it stays.
  So a removal that's under way is finished even if a loose part turns up meanwhile.

## Rules that must always hold
1. A part is never promised to two bikes.
2. Nobody is sent to fit a part that's faulty, or that doesn't match every size recorded for it on
   the bike.
3. Nobody starts to strip a part while a spare one in the bins would do.
4. No bike is stripped unless a coordinator has approved it as a donor.
5. No bike rides out without passing a safety check by someone who didn't repair it.
6. A job is with one volunteer at a time, who has the skill for it.
