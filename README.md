# Donor Bikes and Keepers

An HTTP service that runs a community bicycle workshop's repair queue. Volunteers inspect donated
bikes. The service matches what each one needs against the bins and the other bikes, proposes
donors for a coordinator to approve, and releases removal, fitting and safety-check jobs by skill.
It also lists the parts to buy within a budget, and keeps each ordered part for its bike.
SPEC.md is the brief, and NOTES.md has the choices that it left open.

## Running it

    stet build
    COORDINATOR_NAME=cora COORDINATOR_PASSWORD='a long password' tmp/main

It listens on `HOST` and `PORT` (127.0.0.1:8080), and keeps its data in `DATA` (data/). The first
start needs the two settings above. Starting with a name that nobody has joined under adds another
coordinator. Nothing changes an account's password, not even a new `COORDINATOR_PASSWORD`. There's
no reset, since a coordinator could then act as anyone. Someone who forgets theirs joins under a
new name, and a coordinator replaces the old account with it. Until then the two count as two people,
and one could check a bike that the other repaired.

In another shell, with curl and Python, this takes one bike from donation to the door:

```sh
api() { curl -sS "127.0.0.1:8080$3" -X "$2" -H "Authorization: Bearer $1" ${4:+--json "$4"}; }
pick() { python3 -c "import json, sys; print(json.load(sys.stdin)$1)"; }
work() {  # Claims the first job that's offered, and reports on it.
  job=$(api "$1" GET /jobs | pick '["jobs"][0]["id"]')
  api "$1" POST "/jobs/$job/claim" > /dev/null
  api "$1" POST "/jobs/$job/$2" "$3" | pick '["stage"]'
}

cora=$(curl -sS 127.0.0.1:8080/login --json '{"name":"cora","password":"a long password"}' | pick '["token"]')
ann=$(curl -sS 127.0.0.1:8080/join --json '{"name":"ann","password":"another password"}' | pick '["token"]')
api $cora PUT /people/$(api $ann GET /me | pick '["id"]') '{"role":"volunteer","skills":["inspection","drivetrain"]}'
api $cora PUT /people/$(api $cora GET /me | pick '["id"]') '{"role":"coordinator","skills":["safety_check"]}'

red=$(api $ann POST /bikes '{"label":"Red Raleigh"}' | pick '["id"]')
work $ann inspected '{"frame_is_sound":true,"parts":[{"kind":"chain","sizes":{"speeds":"8"},"condition":"seized"}]}'
gray=$(api $ann POST /bikes '{"label":"Bent Giant"}' | pick '["id"]')
work $ann inspected '{"frame_is_sound":false,"parts":[{"kind":"chain","sizes":{"speeds":"8"},"condition":"good"}]}'

api $cora GET /proposals  # Strip the Giant, and the Raleigh can be finished.
api $cora PUT /bikes/$gray/decision '{"decision":"donor"}'
work $ann removed '{"bin":"A1"}'
work $ann fitted
work $cora checked '{"passed":true}'
api $cora POST /bikes/$red/ride-out
```

## Routes

Anyone may join, but sees only `/me` until a coordinator lets them in. ★ is for coordinators only.

| Route | Body | What it does |
|-|-|-|
| `POST /join`, `/login` | `name`, `password` | Returns a bearer `token`, which `POST /logout` ends |
| `GET /me`, `GET /people` ★ | | Roles and skills. For the next page, pass `next` as `?from=` |
| `PUT /people/:id` ★ | `role`, `skills` | The role is `outsider`, `volunteer` or `coordinator` |
| `POST /people/:id/replace` ★ | `with` | Gives this account's role and skills to the one whose id is `with`, and returns that one |
| `POST /bikes` | `label` | Takes in a bike, and releases its inspection |
| `GET /bikes` | | Closest to riding out first. `shortages` are the `needs` that have no part promised or ordered, and `on_order` counts the parts yet to arrive |
| `GET /bikes/:id` | | Its parts and jobs, who repaired it, and who passed it |
| `GET /proposals` ★ | | Bikes worth stripping, what each would supply, and the bikes that they `would_finish` or `would_stall` |
| `PUT /bikes/:id/decision` ★ | `decision`, `even_if_whole` | `donor` approves stripping it, `keeper` stops it being proposed, and `undecided` is neither |
| `POST /bikes/:id/reinspect`, `/ride-out`, `/scrap` ★ | | Has it inspected afresh, or signs it out |
| `POST /stock` | `kind`, `sizes`, `bin` | Adds a good loose part. See also `GET /stock` and `DELETE /stock/:id` |
| `GET /jobs` | | Jobs that you hold or may claim, most useful first. `?all=true` lists everyone's |
| `POST /jobs/:id/claim`, `/hand-back` | | A coordinator may hand back anyone's job |
| `POST /jobs/:id/inspected` | `frame_is_sound`, `parts` | Each part has a `kind`, `sizes` and a `condition` |
| `POST /jobs/:id/removed` | `bin` | The part is off the donor, so its fitting is released |
| `POST /jobs/:id/fitted` | | The last fitting releases the bike's safety check |
| `POST /jobs/:id/faulty` | `condition` | The promised part is no use, so another is looked for |
| `POST /jobs/:id/checked` | `passed`, `faults` | Each fault, if there are any, has a `part` id and a `condition` |
| `PUT /prices/:kind` ★ | `price` | In whole cents, from 0 to 1,000,000. See also `GET /prices` and `DELETE /prices/:kind` ★ |
| `GET /shopping?budget=5000` ★ | | The `bikes` that this many cents would finish, cheapest first, each with its `cost` and what to `buy`. Also the `total`, and the kinds that are `unpriced` |
| `POST /orders` ★ | `need` | Orders a part for that need alone. See also `GET /orders` and `DELETE /orders/:id` ★ |
| `POST /orders/:id/arrived` | `bin`, `sizes` | Returns the new part. If it fits, it's kept for the need, and its fitting is released |

- **Skills:** `inspection`, `wheels`, `brakes`, `drivetrain`, `steering`, `general` and
  `safety_check`. src/parts.stet lists the kinds of part, and the skill that each takes.
- **Sizes** are texts by name, as in `{"diameter":"27.2"}`.
- **Conditions:** `good`, `missing`, or one of the faults: `worn_out`, `seized` and `cracked`.
- **Errors** look like `{"error":"own_repair","message":"…"}`. A write that's repeated with the same
  `idempotency-key` header is done once.
- **A replaced account** is an outsider for good, and shows `replaced_by`. Giving it a role, or naming
  it in another replacement, gets 409 `replaced`. Its owner can't check a bike that they repaired
  under any of their accounts. Such a check is handed back if they hold it, and if they've passed it,
  the bike needs another before it rides out.
- **A whole bike,** with a sound frame and no needs, gets 409 `bike_is_whole` if it's made a donor
  without `"even_if_whole": true`. A donor that a new inspection finds whole becomes undecided.
- **Proposals** use the parts on hand first, then wrecks, and only then give up repairable bikes,
  each of which is needed. Approve them all, and the bikes in `would_finish` stop being stuck, while
  those in `would_stall` lose a part to an earlier bike. They don't look for the fewest donors or
  the most bikes finished, so another choice may do better. NOTES.md has their rules.
- **The shopping list** counts on every wreck being approved, and gives up no repairable bike. Order
  it all and approve the wrecks, and its bikes have no shortage. It takes the cheapest bike each
  time, so another choice may finish more for the money. To order an item, send its `need`'s `id`.
- **An order** stands until its part is fitted, reported faulty or deleted from stock, or arrives and
  doesn't fit. Until then its bike isn't proposed, and gets 409 `has_orders` if it's made a donor,
  reinspected or scrapped. In replies, a `need` or a `part` is shown as it is in a job.

## What's proved, and what isn't

**Proved of every route,** trusting the store and sign-in. Each is also checked at every change,
which would be refused if it broke one.
- Only a coordinator gives out roles and skills, replaces an account, or makes a bike a donor. The
  server's settings can also add a coordinator.
- A replaced account is an outsider with no skills, and its role, skills and `replaced_by` never
  change again.
- An inspection that finds a bike whole never leaves it a donor.
- A job is claimed only while it's free, by the caller, who has the skill that the job names. Nobody
  keeps a job after losing that skill.
- Whoever claims a removal or a fitting is recorded for good as a repairer of the job's bike. No
  repairer can claim its safety check or mark it ready, and only a ready bike rides out. People are
  known by their accounts, so someone who's let in twice counts as two, until one replaces the other.
- An account counts for good as the repairer of whatever those that it replaced had repaired, however
  far back. No replacement leaves its owner holding the check of such a bike, or leaves one ready that
  they passed under any of those accounts.

**Proved and checked in the same way, of a workshop that began empty.** These proofs rest on
src/validity.stet, which every route is proved to keep true. Nothing reads older data to see that
it's true there too, so for such data there's only the check at each change.
- A part is promised to only one bike, is good, and has the kind and every size that the need
  records. Reading sizes as volunteers type them is only tested.
- Only an approved donor has parts taken off it. A new inspection can record any part as missing.
- No removal is claimed while a loose part would do that's spare, or that swapping unclaimed
  promises would free. A part that's kept for an order is neither.
- While an order stands, its part is promised to no other need, and its need is promised no other
  part, and so none before the order's part arrives.
- A job names the skill for its task, or for its kind of part in the table in src/parts.stet. The
  table itself is only tested. A fitting is a job on the bike that gets the part.
- A bike becomes ready only when it needs nothing, in a request from whoever holds its safety check.
  That they said it passed is only tested. Its parts, its repairers and its checker then stay as
  they are until it rides out, unless it stops being ready.

**Proved of reports,** in such a workshop: a part that's reported as removed, fitted or faulty is no
longer on offer where it was.

**Proved of orders,** in such a workshop: each is for a need of a bike in repair that isn't a donor,
no need has two, and a part that's kept is in a bin and fits. That a part which fits is kept, that
its fitting is released, and that an order ends no sooner than it should are only tested.

**Proved of deciding on a bike:** a whole one isn't made a donor without `even_if_whole`. That the
route passes on what was sent, and that no other route makes a donor, are only tested.

**Proved of a replacement** that goes through: the new account has just the old one's role and
skills, and is the old one's `replaced_by`. Which requests are refused, that a refusal changes neither
account, and that other jobs and checks stand are only tested.

**Proved of planning:** it never gives anyone a job, and never changes or withdraws a claimed one.

**Proved of the proposals,** given the lists of bikes in repair, stuck bikes, needs, wrecks, donors'
parts and parts on hand. Making those lists from the tables is only tested, and so are each
proposal's `supplies`. The *outcome* here is the bikes that can each be finished in their turn,
together with those before them. That planning finishes just those is only tested.
- `would_finish` is exactly the stuck bikes in the proposals' outcome, and `would_stall` is exactly
  the bikes with no shortage that it leaves out.
- The parts on hand and the proposed bikes have enough to finish all of that outcome together.
- No bike in the outcome of the wrecks alone is proposed.
- A repairable bike is proposed only if it's stuck, the outcome couldn't do without it, and the
  outcome has more bikes than that of the wrecks alone.
- The search in src/forecast.stet never panics. That doesn't cover src/proposals.stet, which calls
  it, and nothing proves that it ends.

**Proved of the shopping list,** given the lists of bikes in repair, needs, prices, and the parts on
hand and on wrecks. Making those from the tables, and the reply from the answer, are only tested.
- Each bike's cost is the sum of the prices of what it buys, which are its own needs. The total is
  the sum of the costs, and is within the budget.
- No fewer parts would finish the listed bikes together with the outcome of the wrecks alone.
- With those needs ordered, the outcome of the wrecks is exactly what it was and the listed bikes.
  That planning finishes just those is only tested.

**Checked at every change of promises, parts or orders, but not proved:** a bike with no shortage
never waits for an unclaimed removal while a stuck one has an unclaimed promise of a loose part that
fits, and isn't kept for an order.

**Only tested:**
- That work gets done, since a server that released no jobs would keep all the rules above. A random
  workshop checks at each step that no useful part sits idle and that each finished bike gets its
  check. A brute-force search checks that the matching meets as many needs as it can, and keeps each
  promise that it can, unless that would cost a bike that could roll a loose part.
- The other rules for proposals, and that any are made at all, against a plain model in made-up
  workshops of up to forty bikes. The model then approves them all, in a shuffled order. Both lists
  have to come exactly true, and each repairable donor has to get a removal for a bike with no
  shortage.
- That the shopping list takes the cheapest bike each time, goes on while one fits the budget, and
  names the right kinds as `unpriced`, against a plain model in the same kind of workshops. The model
  then orders it all and approves every wreck, in a shuffled order, and the list has to come true.
- The order of the lists, finding another source after a fault, which routes each role may use, who
  may hand a job back or report on it, races and crashes, and that the built server answers at its
  limits.
