# Donor Bikes and Keepers

An HTTP service that runs a community bicycle workshop's repair queue. Volunteers inspect donated
bikes. The service matches what each one needs against the bins and the other bikes, proposes
donors for a coordinator to approve, and releases removal, fitting and safety-check jobs by skill.
It also lists the parts to buy within a budget, and keeps each ordered part for its bike.
SPEC.md is the brief, and NOTES.md has the choices that it left open.

## Running it

    stet build
    COORDINATOR_NAME=cora COORDINATOR_PASSWORD='a long password' tmp/main

It listens on `HOST` and `PORT` (127.0.0.1:8080), and keeps its data in `DATA` (data/). The first
start needs the two settings above. Starting with a name that nobody has joined under adds another
coordinator. Nothing changes an account's password, not even a new `COORDINATOR_PASSWORD`. There's
no reset, since a coordinator could then act as anyone. Someone who forgets theirs joins under a
new name, and a coordinator replaces the old account with it. Until then the two count as two people,
and one could check a bike that the other repaired.

Data from any earlier release opens as it is. Going back to an earlier release takes a backup.

In another shell, with curl and Python, this takes one bike from donation to the door:

```sh
api() { curl -sS "127.0.0.1:8080$3" -X "$2" -H "Authorization: Bearer $1" ${4:+--json "$4"}; }
pick() { python3 -c "import json, sys; print(json.load(sys.stdin)$1)"; }
work() {  # Claims the first job that's offered, and reports on it.
  job=$(api "$1" GET /jobs | pick '["jobs"][0]["id"]')
  api "$1" POST "/jobs/$job/claim" > /dev/null
  api "$1" POST "/jobs/$job/$2" "$3" | pick '["stage"]'
}

cora=$(curl -sS 127.0.0.1:8080/login --json '{"name":"cora","password":"a long password"}' | pick '["token"]')
ann=$(curl -sS 127.0.0.1:8080/join --json '{"name":"ann","password":"another password"}' | pick '["token"]')
api $cora PUT /people/$(api $ann GET /me | pick '["id"]') '{"role":"volunteer","skills":["inspection","drivetrain"]}'
api $cora PUT /people/$(api $cora GET /me | pick '["id"]') '{"role":"coordinator","skills":["safety_check"]}'

red=$(api $ann POST /bikes '{"label":"Red Raleigh"}' | pick '["id"]')
work $ann inspected '{"frame_is_sound":true,"parts":[{"kind":"chain","sizes":{"speeds":"8"},"condition":"seized"}]}'
gray=$(api $ann POST /bikes '{"label":"Bent Giant"}' | pick '["id"]')
work $ann inspected '{"frame_is_sound":false,"parts":[{"kind":"chain","sizes":{"speeds":"8"},"condition":"good"}]}'

api $cora GET /proposals  # Strip the Giant, and the Raleigh can be finished.
api $cora PUT /bikes/$gray/decision '{"decision":"donor"}'
work $ann removed '{"bin":"A1"}'
work $ann fitted
work $cora checked '{"passed":true}'
api $cora POST /bikes/$red/ride-out
```

## Routes

Anyone may join, but sees only `/me` until a coordinator lets them in. ★ is for coordinators only.

| Route | Body | What it does |
|-|-|-|
| `POST /join`, `/login` | `name`, `password` | Returns a bearer `token`, which `POST /logout` ends |
| `GET /me`, `GET /people` ★ | | Roles and skills. For the next page, pass `next` as `?from=` |
| `PUT /people/:id` ★ | `role`, `skills` | The role is `outsider`, `volunteer` or `coordinator` |
| `POST /people/:id/replace` ★ | `with` | Gives this account's role and skills to the one whose id is `with`, and returns that one |
| `POST /bikes` | `label` | Takes in a bike, and releases its inspection |
| `GET /bikes` | | Closest to riding out first. `shortages` are the `needs` that have no part promised or ordered, and `on_order` counts the parts yet to arrive |
| `GET /bikes/:id` | | Its parts and jobs, who repaired it, who passed it, and its `failed_checks` |
| `GET /proposals` ★ | | Bikes worth stripping, what each would supply, and the bikes that they `would_finish` or `would_stall` |
| `PUT /bikes/:id/decision` ★ | `decision`, `even_if_whole` | `donor` approves stripping it, `keeper` stops it being proposed, and `undecided` is neither |
| `POST /bikes/:id/reinspect`, `/ride-out`, `/scrap` ★ | | Has it inspected afresh, or signs it out |
| `POST /stock` | `kind`, `sizes`, `bin` | Adds a good loose part. See also `GET /stock` and `DELETE /stock/:id` |
| `GET /jobs` | | Jobs that you hold or may claim, most useful first. `?all=true` lists everyone's |
| `POST /jobs/:id/claim`, `/hand-back` | | A coordinator may hand back anyone's job |
| `POST /jobs/:id/inspected` | `frame_is_sound`, `parts` | Each part has a `kind`, `sizes` and a `condition` |
| `POST /jobs/:id/removed` | `bin` | The part is off the donor, so its fitting is released |
| `POST /jobs/:id/fitted` | | The last fitting releases the bike's safety check |
| `POST /jobs/:id/faulty` | `condition`, `discard` | The promised part is no use, so another is looked for. A loose one is thrown away |
| `POST /jobs/:id/checked` | `passed`, `faults`, `note` | Each fault, if there are any, has a `part` id and a `condition`. Only a failure may have a `note`, of 1 to 500 bytes |
| `PUT /prices/:kind` ★ | `price` | In whole cents, from 0 to 1,000,000. See also `GET /prices` and `DELETE /prices/:kind` ★ |
| `GET /shopping?budget=5000` ★ | | The `bikes` that this many cents would finish, cheapest first, each with its `cost` and what to `buy`. Also the `total`, and the kinds that are `unpriced` |
| `POST /orders` ★ | `need` | Orders a part for that need alone. See also `GET /orders` and `DELETE /orders/:id` ★ |
| `POST /orders/:id/arrived` | `bin`, `sizes` | Returns the new part. If it fits, it's kept for the need, and its fitting is released |

- **Skills:** `inspection`, `wheels`, `brakes`, `drivetrain`, `steering`, `general` and
  `safety_check`. src/parts.stet lists the kinds of part, and the skill that each takes.
- **Sizes** are texts by name, as in `{"diameter":"27.2"}`. Case and surrounding spaces don't count.
  A value is a number if it's digits, perhaps with a point and more digits, and perhaps then "mm",
  with or without one space. Equal numbers match, so "27.20" fits "27.2 mm". Fractions, commas and
  other units aren't understood, and are compared as text, so "1 3/4" doesn't fit "1.75".
- **Conditions:** `good`, or one of the faults: `worn_out`, `seized`, `cracked` and `missing`.
- **`seized` on a fitting** gets 409 `which_part` without `"discard": true`, because the loose part
  would be thrown away. If it's the old part that's stuck, hand the job back and tell a coordinator.
  Other faults, and removals, ignore `discard`.
- **Errors** look like `{"error":"own_repair","message":"…"}`. A write that's repeated with the same
  `idempotency-key` header is done once.
- **A failed safety check** stays with its bike for good, and bars nothing. The bike, its inspection
  and its safety check all show its `failed_checks`, oldest first. Each has the checker's name as
  `by`, the `kind` and `condition` of its `faults`, and any `note`.
- **A replaced account** is an outsider for good, and shows `replaced_by`. Giving it a role, or naming
  it in another replacement, gets 409 `replaced`. Its owner can't check a bike that they repaired
  under any of their accounts. Such a check is handed back if they hold it, and if they've passed it,
  the bike needs another before it rides out.
- **A replacement** that would lower the role of the account in `with` gets 409 `would_demote`.
- **A whole bike,** with a sound frame and no needs, gets 409 `bike_is_whole` if it's made a donor
  without `"even_if_whole": true`. A donor that a new inspection finds whole becomes undecided.
- **A removal is on hold** while it's unclaimed, its donor has a sound frame, and the bike that it's
  for has a shortage. It then shows `"on_hold":true`, is listed only by `GET /jobs?all=true` and on
  its donor, and gets 409 `on_hold` if it's claimed. Its part is still promised. One that's already
  claimed can be finished.
- **Proposals** use the parts on hand first, then wrecks, and only then give up repairable bikes,
  each of which is needed. Approve them all, and the bikes in `would_finish` stop being stuck, while
  those in `would_stall` lose a part to an earlier bike. They don't look for the fewest donors or
  the most bikes finished, so another choice may do better. NOTES.md has their rules.
- **The shopping list** counts on every wreck being approved, and gives up no repairable bike. Order
  it all and approve the wrecks, and its bikes have no shortage. It takes the cheapest bike each
  time, so another choice may finish more for the money. To order an item, send its `need`'s `id`.
- **An order** stands until its part is fitted, reported faulty or deleted from stock, or arrives and
  doesn't fit. Until then its bike isn't proposed, and gets 409 `has_orders` if it's made a donor,
  reinspected or scrapped. In replies, a `need` or a `part` is shown as it is in a job.

## What's proved, and what isn't

The proofs trust the store and sign-in, and are about the workshop's records. **That the records say
what people sent is only tested.** That includes a bike's frame, parts and sizes at its inspection,
whether it passed its check, and the faults found there. It also includes the accounts that a
replacement names, whether `even_if_whole` or `discard` was sent, and that two sizes are recorded
alike just if they mean the same.

**Proved of every route.** These are also checked at every change, and one that broke them would be
refused.
- Only a coordinator gives out roles and skills, replaces an account, or makes a bike a donor. The
  server's settings can also add a coordinator.
- A replaced account is an outsider with no skills, and never changes again.
- A replacement never lowers the new account's role.
- Nobody claims a removal from a bike with a sound frame while the bike that it's for has a shortage.
  That no other job is held up, and how a hold is shown, are only tested.
- A safety check that sends a whole bike back for a part or an inspection adds a failure to that
  bike, and no failure is ever changed or removed. What it says, and that it's shown, are only tested.
- An inspection that finds a bike whole never leaves it a donor.
- People claim jobs only for themselves, and only free ones whose skill they have. Nobody keeps a job
  after losing that skill.
- Whoever claims a removal or a fitting counts for good as a repairer of the bike that they work on.
  For a removal, that's the donor. That nobody reports on a job without claiming it is only tested.
- No repairer can claim that bike's safety check or pass it, and only a ready bike rides out. But
  someone with two accounts counts as two people, until one account replaces the other.
- An account counts as having repaired whatever those it replaced did, however far back. After a
  replacement, its owner holds no check of a bike that they repaired, and no such bike is still
  ready because they passed it.

**Proved of every route, in a workshop that began empty.** These are checked at every change too.
For data that an earlier release wrote, there's only that check.
- A part is promised to only one bike, is good, and has the kind and every size that the need
  records.
- Only an approved donor has parts taken off it, though a new inspection can record any part as
  missing, and so can a checker who fails the bike.
- No removal is claimed while a spare loose part would do, or one that swapping unclaimed promises
  would free. A part that's kept for an order doesn't count.
- While an order stands, its part is promised to no other need, and its need is promised no other
  part.
- A job asks for the skill that goes with its task or its kind of part, and a fitting is a job on the
  bike that gets the part. Which skill goes with which kind is only tested.
- Only the holder of a bike's safety check can make it ready, and only when it has no needs. That a
  need goes away only by a fitting, a new inspection or the bike's leaving is only tested.
- While a bike is ready, its parts, its repairers and its checker don't change.

**Also proved in a workshop that began empty,** but not checked at each change:
- A promised part that's reported as removed, fitted or faulty is no longer on offer where it was.
- Each order is for a need of a bike in repair that isn't a donor, and no need has two. A part that's
  kept for one is in a bin, and fits. That a part which fits is kept, that its fitting is released,
  and that no order ends too soon are only tested.

**Proved of single actions:**
- Deciding on a whole bike doesn't make it a donor without `even_if_whole`. That no other route makes
  a donor is only tested.
- A replacement that goes through gives the new account just the old one's role and skills, and sets
  `replaced_by`. Which requests are refused, that a refusal changes neither account, and that other
  jobs and checks stand are only tested.
- Reporting a job as `seized` throws away no loose part without `discard`.
- Sharing out the parts again never gives anyone a job, and never changes or withdraws a claimed one.

**Proved of the proposals and the shopping list.** Both are calculations on lists of bikes, needs,
parts and prices, and only the calculations are proved. Drawing up those lists is only tested, and
that's what stops a keeper from being proposed. Each proposal's `supplies`, and turning the shopping
list into a reply, are only tested too. So is that the workshop then does as they forecast.

Bikes take turns, by fewest needs and then longest wait. The *outcome* of some donors is the bikes
that could each get all their parts in their turn, if those donors were approved. A *stuck* bike has
a shortage now, and a *wreck* is a bike with an unsound frame that may be proposed.
- `would_finish` is exactly the stuck bikes in the proposals' outcome. `would_stall` is exactly the
  bikes that have no shortage now, and aren't in it.
- The bins, the approved donors and the proposed bikes have enough parts for that whole outcome.
- No bike is proposed that's in the outcome of the wrecks alone.
- A repairable bike is proposed only if it's stuck, the outcome couldn't do without it, and the
  outcome has more bikes than that of the wrecks alone.
- The search for donors, in src/forecast.stet, never panics. It isn't proved to end, and the code
  that calls it isn't covered.
- On the shopping list, each bike buys only for its own needs, and its cost is the sum of their
  prices. The total is the sum of the costs, and is within the budget.
- With the whole list ordered, the wrecks' outcome gains exactly the listed bikes, and loses none.
  That outcome couldn't be finished by buying fewer parts.

**Checked at every change of promises, parts or orders, but not proved:** a bike with no shortage
never waits for an unclaimed removal while a loose part that fits is promised, unclaimed, to a stuck
bike. A part that's kept for an order doesn't count.

**Only tested:**
- That work gets done, since a server that released no jobs would keep all the rules above. A random
  workshop checks at each step that no useful part sits idle and that each finished bike gets its
  check. A brute-force search checks that the matching meets as many needs as it can, and keeps each
  promise that it can, unless that would cost a bike that could roll a loose part.
- The other rules for proposals, and that any are made at all, against a plain model in made-up
  workshops of up to forty bikes. The model then approves them all, in a shuffled order. Both lists
  have to come exactly true, and each repairable donor has to get a removal for a bike with no
  shortage.
- That the shopping list takes the cheapest bike each time, goes on while one fits the budget, and
  names the right kinds as `unpriced`, against a plain model in the same kind of workshops. The model
  then orders it all and approves every wreck, in a shuffled order, and the list has to come true.
- The order of the lists, finding another source after a fault, which routes each role may use, who
  may hand a job back or report on it, races and crashes, and that the built server answers at its
  limits.
