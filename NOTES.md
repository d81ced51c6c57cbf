# Notes

README.md explains the terms. The *parts on hand* are the good ones in the bins and on approved
donors, less those in a claimed job. Wherever parts are shared out, forecast or shopped for, an
ordered need and the part that's kept for it count as being in a claimed job. Bikes can be *finished
together* if each of their needs that isn't in a claimed job can have a fitting part of its own.

## Rules that must always hold
1. A part is never promised to two bikes.
2. Nobody is sent to fit a part that's faulty, or that doesn't match every size recorded for it on
   the bike.
3. Nobody starts to strip a part while a spare one in the bins would do, or one that could be freed
   by swapping the promises that nobody has claimed.
4. No bike is stripped unless a coordinator has approved it as a donor.
5. No bike rides out without passing a safety check by someone who didn't repair it, or with any
   change to its parts since that check. Accounts that replacements have linked are one person.
6. A job is with one volunteer at a time, who has the skill for its task and its kind of part.
7. The proposals come true, and give up no bike in vain. If they're all approved, in any order, and
   nothing else changes, `would_finish` and `would_stall` come exactly true, and each repairable
   donor gets a removal for a bike with no shortage. No bike in the outcome of the wrecks alone is
   proposed. A repairable bike is proposed only if the proposals' outcome has more bikes than that
   one, and couldn't do without it, given the parts on hand, the wrecks and the other proposed bikes.
8. The shopping list comes true, stays within its budget, and couldn't add its bikes with fewer parts
   bought. If it's all ordered and every wreck is approved, in any order, and nothing else changes,
   the bikes in repair with no shortage, donors aside, are exactly the outcome of the wrecks alone
   and those listed.
9. A bike with no shortage never waits for an unclaimed removal while a loose part that fits that
   need is promised, unclaimed, to a stuck bike.
10. Nobody starts to strip a bike with a sound frame for a bike that has a shortage.
11. No whole bike is made a donor unless a coordinator says `even_if_whole`. A donor that a new
    inspection finds whole becomes undecided.
12. While an order stands, its part goes to no other need, and its need gets no other part. So nobody
    is sent to fit it before it arrives.
13. Only a coordinator can replace an account, and a refused request changes neither account. A
    replacement never lowers the new account's role, and the old one stays an outsider for good.
14. A failed safety check is never lost from its bike.

## Other rules

### People
- Coordinators need skills to claim jobs, like anyone else. Losing a skill hands back the jobs that
  take it, and an outsider has none. The last coordinator can't step down.
- An account that replaces another takes none of its jobs. If it turns out to have claimed the check
  of a bike that the same person repaired, that's handed back, though it keeps the skill. If they've
  passed such a bike and it hasn't left, it goes back to `in_repair` for another check, which isn't a
  failure. `repaired_by`, `passed_by` and a failure's `by` name the account that did the work.
- Handing a job back doesn't stop someone from being a repairer. Inspecting a bike, taking a part for
  it off a donor, and ordering or receiving one don't make them its repairer. In a very small
  workshop there may be nobody left to do a check, which then waits.

### Bikes and parts
- The workshop has room for 200 bikes, each with up to 4 parts of a kind. The bins take 2,000 parts,
  kept ones included, though a removal or an arrival is never refused for lack of room. A part has up
  to 6 sizes, whose names and values have up to 40 bytes. A label or a bin has up to 80 characters.
- The "recorded fitting sizes" are the bike's. A part may have more than the inspection recorded for
  that place, but a size that nobody measured on the part doesn't match. A need with no sizes takes
  any part of its kind, and a fitted part is known by the bike's sizes alone.
- A size that's a number is shown in its shortest spelling, so "027.20 mm" becomes "27.2". ".5" and
  "5." are text, and so is every size's name.
- A coordinator may approve any inspected bike that hasn't passed its safety check, proposed or not,
  and may take that back. The bike then needs whatever was stripped from it. Approving a bike that's
  already a donor changes nothing, even if it's whole.
- While someone has claimed a job on a bike, or a removal for it, the bike can't become or stop being
  a donor, be sent for inspection or leave. A loose part can't be deleted while it's being fitted.
- Only parts that some bike needs are stripped, and each gets a new id in its bin. A faulty part on a
  donor stays there, and isn't offered again. A bike that leaves takes its other parts with it.
- A part that fails a safety check becomes a need. A check that fails with no part named sends the
  bike back for inspection. A new inspection replaces the bike's whole list of parts.
- A failed check lists its faults as they were reported, even if it names a part twice. A `note`
  that's null counts as none, and one on a pass gets 400 `has_note`.
- Any other refusal comes before `bike_is_whole`, `has_orders`, `on_hold`, `which_part` or
  `would_demote`.

### Sharing out the parts
- Scarce parts go first to bikes that they would finish, starting with the fewest needs and then the
  longest wait. What's left goes to the other bikes in that order. Being a keeper gives no priority.
- Until somebody claims its job, a part may be promised to another bike instead, if that gets a bike
  rolling sooner or saves stripping one. The job is then withdrawn, and claiming it gets 404. A job
  stays if every bike can get as many parts, with as few removals, without withdrawing it or any
  other, but a removal may give way to a loose part. One that's under way is finished even so.
- Rule 9 comes before meeting the most needs, and before keeping an unclaimed job. Where it's at
  stake, the bikes with no shortage get as many loose parts of that kind as swapping allows, and the
  stuck ones share what's left in turn. The same goes where one of their fittings would otherwise
  turn into a removal, while a stuck bike has a loose part of that kind. At other times, a stuck bike
  keeps a loose part that would only help by a swap. src/matching.tests has an example.
- Holds aren't taken into account, so a stuck bike may be promised a repairable donor's part, and
  wait, though an approved wreck has one too.
- The parts are shared out again at every start, so an upgrade may withdraw unclaimed jobs.

### Proposals
- A bike is proposed only if it's undecided, nobody is working on it, and it's a wreck or is stuck.
- Wrecks come first, even if they'd stall as many bikes as they'd finish, or more. Repairable bikes,
  including any that would stall, are then given up to finish others in turn, while that makes the
  outcome larger, as by stalling one bike to finish two. None is passed over if adding just that one
  would do so within rule 7, unless it's in the outcome itself. One that only trades a bike for
  another can come along with a group of donors that together finish more.
- No stuck bike is left out of both the proposals and `would_finish` if the parts on hand, the
  wrecks and the proposed bikes could finish it together with all of the proposals' outcome.
- A proposal may supply a bike that has no shortage, to free its part for another. A bike that stays
  stuck is offered what's left on the wrecks and the proposed bikes.
- Proposals reserve nothing, so an approved donor's part may not go to the need that `supplies` named.
- `would_finish` and `would_stall` are in order of fewest needs, and then longest wait.

### Shopping and orders
- The shopping list starts from the outcome of the wrecks alone, and adds other bikes in repair,
  donors aside, one at a time. A bike's cost is the price of the fewest of its needs that must be
  bought, for it to be finished together with those already counted, from the parts on hand and the
  wrecks. The cheapest comes next, with ties by fewest needs and then longest wait. Costs are then
  worked out afresh, until no bike fits what's left of the budget.
- A bike that must buy a kind with no price is left out of the list. `unpriced` has those kinds for
  all the bikes that are left out, as they stand once the list is complete. Removing the price of a
  kind that has none gets 204.
- Any need of a bike in repair, donors aside, may be ordered, listed or priced or not, unless it has
  an order or a claimed job. Its unclaimed job is withdrawn, but it still counts as a need for its
  bike's turn. A part that arrives and doesn't fit becomes ordinary stock, and so does a kept part
  whose order is deleted. An order can't be deleted while its fitting is claimed.
