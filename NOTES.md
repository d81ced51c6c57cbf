# Notes

## Open questions
- Should replacing an account undo a safety check? The ticket doesn't mention checks, but it says
  that both accounts are one person's, and rule 5 outranks it. So that person can't check a bike that
  they repaired under either account. If they hold such a check, it's handed back though they keep
  the skill, and if they've passed one, the bike needs another. Refusing the replacement until then
  would keep rule 5 too.

## Rules that must always hold
1. A part is never promised to two bikes.
2. Nobody is sent to fit a part that's faulty, or that doesn't match every size recorded for it on
   the bike.
3. Nobody starts to strip a part while a spare one in the bins would do, or one that could be freed
   by swapping the promises that nobody has claimed.
4. No bike is stripped unless a coordinator has approved it as a donor.
5. No bike rides out without passing a safety check by someone who didn't repair it, or with any
   change to its parts since that check. Accounts that replacements have linked are one person.
6. A job is with one volunteer at a time, who has the skill for its task and its kind of part.
7. No bike in the outcome of the wrecks alone is proposed.
8. If all the proposals are approved, in any order, and nothing else changes, `would_finish` and
   `would_stall` come exactly true.
9. No repairable bike is proposed that the proposals' outcome could do without, given the parts on
   hand, the wrecks and the other proposed bikes. So once they're all approved, each gets a removal
   for a bike with no shortage.
10. Repairable bikes are proposed only if the proposals' outcome has more bikes than that of the
    wrecks alone.
11. A bike with no shortage never waits for an unclaimed removal while a loose part that fits that
    need is promised, unclaimed, to a stuck bike.
12. No whole bike is made a donor unless a coordinator says `even_if_whole`. A donor that a new
    inspection finds whole becomes undecided.
13. The shopping list stays within its budget, and its bikes couldn't be added with fewer parts
    bought.
14. If the whole list is ordered and every wreck is approved, in any order, and nothing else changes,
    the bikes in repair with no shortage, donors aside, are exactly the outcome of the wrecks alone
    and those listed.
15. While an order stands, its part goes to no other need, and its need gets no other part. So nobody
    is sent to fit it before it arrives.
16. Only a coordinator can replace an account.
17. A replaced account stays an outsider for good.
18. A refused request to replace an account changes neither account.
19. A failed safety check is never lost from its bike.
20. Nobody starts to strip a bike with a sound frame for a bike that has a shortage.
21. A replacement never lowers the new account's role.

Wherever parts are shared out, forecast or shopped for, an ordered need and the part that's kept for
it count as being in a claimed job. That includes rules 3 and 11.

## Other rules
- The "recorded fitting sizes" are the bike's. A part has to have every size that the inspection
  recorded for that place on the bike, with the same value. It may have more. A size that nobody
  measured on the part doesn't match, and a need with no sizes takes any part of its kind.
- Anyone who has ever claimed a fitting or a removal on a bike has repaired it, even if they handed
  the job back. Inspecting it doesn't count, and nor does taking a part for it off a donor. In a very
  small workshop this can leave nobody to do a check, which then waits.
- Until somebody claims its job, a part may be promised to another bike instead, if that gets a bike
  rolling sooner or saves stripping one. Once it's claimed, it stays. So a removal that's under way
  is finished even if a loose part turns up meanwhile.
- Scarce parts go first to bikes that they would finish, starting with the fewest needs and then the
  longest wait. What's left goes to the other bikes in that order. Being a keeper gives no priority.
- An unclaimed job whose part is no longer the best choice is withdrawn, and claiming it gets 404.
  A job stays if every bike can get as many parts, with as few removals, without withdrawing it or
  any other. But a removal may give way to a loose part.
- Rule 11 comes before meeting the most needs, and before keeping an unclaimed job. Where it's at
  stake, the bikes with no shortage get as many loose parts of that kind as swapping allows, and the
  stuck ones share what's left in turn. The same goes where one of their fittings would otherwise
  turn into a removal, while a stuck bike has a loose part of that kind.
- A stuck bike keeps a loose part that would only help a bike with no shortage by a swap, unless that
  kind of part is being shared out again for rule 11. src/matching.tests has an example.
- The server plans once as it starts, so an upgrade may withdraw unclaimed jobs, for rule 11's sake
  or because a loose part now matches.
- A size that's a number is stored and shown in its shortest spelling, so "027.20 mm" becomes "27.2".
  A point needs a digit on each side, so ".5" and "5." are text. A size's name is always text.
- A bike with an unsound frame gets no parts and no safety check.
- A bike is proposed as a donor only if it's undecided, nobody is working on it, it has no order, and
  it has an unsound frame or a shortage. One that could be repaired is proposed only to finish
  another bike.
- A *stuck* bike is one in repair that has a shortage. A *wreck* has an unsound frame, and may be
  proposed. The *parts on hand* are the good ones in the bins and on approved donors, less those in
  a claimed job. Bikes can be *finished together* if each of their needs that isn't in a claimed job
  can have a fitting part of its own. The *outcome* of some bikes is the bikes in repair, donors
  aside, that would have no shortage if just those were also approved.
- `would_finish` has the stuck bikes in the proposals' outcome. `would_stall` has the bikes that
  have no shortage now, and aren't in it. Both are in order of fewest needs, and then longest wait.
- Wrecks come first, even if they'd stall as many bikes as they'd finish, or more. Only then are
  repairable bikes given up to finish others, in turn. That includes a bike that would stall.
- Repairable bikes are added to the proposals only while that makes the outcome larger, which may be
  by stalling one bike to finish two. None is passed over if adding just that one would do so within
  the rules, unless it's in the outcome itself.
- A repairable donor that only trades one bike for another isn't added for its own sake, but can come
  along with a group of donors that together finish more. `would_stall` shows any such cost.
- No stuck bike is left out of both the proposals and `would_finish` if the parts on hand, the
  wrecks and the proposed bikes could finish it together with all of the proposals' outcome.
- A proposal may supply a bike that has no shortage, to free its part for another.
- A bike that stays stuck may still be offered what's left on the wrecks and the proposed bikes.
- Proposals reserve nothing. Once donors are approved, their parts are given out like any others, so
  a part may not go to the need that `supplies` named.
- A coordinator may approve any inspected bike that hasn't passed its safety check, proposed or not,
  and may take that back. The bike then needs whatever was stripped from it.
- A bike is *whole* if its latest inspection found its frame sound, and it now needs nothing. Any
  other refusal comes before `bike_is_whole`, and approving a bike that's already a donor changes
  nothing. So a whole bike that was approved before rule 12 is still a donor.
- While someone holds a job on a bike, or a removal for it, the bike can't become or stop being a
  donor, be sent for inspection or leave. A loose part can't be deleted while it's being fitted.
- Sharing out the parts takes no account of holds, so a stuck bike may be promised a repairable
  donor's part, and wait, though an approved wreck has one too. Any other refusal comes before
  `on_hold`.
- Only parts that some bike needs are stripped. A bike that leaves takes its other parts with it.
- A faulty loose part is thrown away. A faulty part on a donor stays there, and isn't offered again.
  `missing` is a fault like any other, and a checker who reports it hasn't stripped the bike. Any
  other refusal comes before `which_part`.
- A removed part gets a new id in its bin. A fitted part is then known by the bike's sizes alone.
- A part that fails a safety check becomes a need. A check that fails with no part named sends the
  bike back for inspection. A new inspection replaces the bike's whole list of parts.
- A failed check lists its faults as they were reported, even if it names a part twice. Its `by` is
  the account that did the check. A `note` that's null counts as none, and one on a pass gets 400
  `has_note`. A check that a replacement undoes isn't a failure.
- Coordinators need skills to claim jobs, like anyone else. Losing a skill hands back the jobs that
  take it, and an outsider has none. The last coordinator can't step down.
- An account that replaces another takes its role and skills in place of its own, but none of its
  jobs. It can't be undone, and a replaced account can't be given a role, replace another or be
  replaced again. Any other refusal comes before `would_demote`.
- An account counts as having repaired whatever the accounts that it replaced did, however far back.
  `repaired_by` and `passed_by` still name the account that did the work.
- If a replacement shows that a ready bike was passed by one of its repairers, the bike goes back to
  `in_repair` and waits for another check. One that has already ridden out stays as it is.
- The workshop holds 200 bikes, each with up to 4 parts of a kind and 6 sizes to a part. The bins
  take 2,000 parts, kept ones included, though a removal or an arrival is never refused for lack of
  room.
- The shopping list starts from the outcome of the wrecks alone, and adds other bikes in repair,
  donors aside, one at a time. A bike's cost is the price of the fewest of its needs that must be
  bought, for it to be finished together with those already counted, from the parts on hand and the
  wrecks. The cheapest comes next, with ties by fewest needs and then longest wait. Costs are then
  worked out afresh, until no bike fits what's left of the budget.
- A bike that must buy a kind with no price is left out of the list. `unpriced` has those kinds for
  all the bikes that are left out, as they stand once the list is complete.
- Removing the price of a kind that has none changes nothing, and gets 204.
- Any need of a bike in repair, donors aside, may be ordered, listed or priced or not, unless it has
  an order or a claimed job. It's then no shortage, and its unclaimed job is withdrawn. It still
  counts as a need for its bike's turn.
- A part that arrives is kept for its need if it fits. Otherwise it's ordinary stock, and the order
  ends. An order also ends when its part is fitted, reported faulty or deleted from stock.
- Deleting an order makes any kept part ordinary stock. It's refused while the fitting is claimed.
- A bike with an order can't be made a donor, reinspected or scrapped. Any other refusal comes before
  `has_orders`.
- Ordering or receiving a part makes nobody a repairer.
