# Donor Bikes and Keepers

This is an HTTP service for a community bicycle workshop that has many broken bikes and little money.
It works out which bikes to strip so that others can be repaired, and gives the work to volunteers
who have the skill for it. It can also say which parts to buy within a budget.

A volunteer inspects each donated bike, and records its parts. The service looks for what the bike
lacks in the parts bins, and then on the bikes that a coordinator has approved for stripping. It
releases a job to remove each part, another to fit it, and finally a safety check, which goes to
someone who didn't repair the bike. A bike that passes is ready to ride out.

SPEC.md is the owner's brief, and NOTES.md has the rules in detail. These words are used throughout:
- A *need* is a part of a bike that's faulty or missing.
- A *loose* part is a good one in the bins. A part is *promised* to a need while there's a job to
  remove it or fit it for that need.
- A *shortage* is a need that has no part promised or ordered.
- A *wreck* is a bike whose frame is unsound, so it gets no parts and no safety check.
- A bike with a sound frame is *stuck* if it has a shortage, and *whole* if it has no needs.
- A *donor* is a bike that a coordinator has approved for stripping. A *keeper* is one that the
  service mustn't propose as a donor. Any other bike is *undecided*.

## Running it

    stet build
    COORDINATOR_NAME=cora COORDINATOR_PASSWORD='a long password' tmp/main

It listens on `HOST` and `PORT` (127.0.0.1:8080), and keeps its data in `DATA` (data/). The first
start needs the two settings above. Any later start with a name that nobody has joined under adds
another coordinator. Data from any earlier release opens as it is, but going back to an earlier
release takes a backup.

Nothing changes an account's password, not even a new `COORDINATOR_PASSWORD`. There's no reset, since
a coordinator could then act as anyone. Someone who forgets theirs joins under a new name, and a
coordinator replaces the old account with it.

## An example

This takes one bike from donation to the door, with a chain from a wreck. Start the server as above,
with no data yet, and paste this into another shell. It needs bash, curl and Python.

```sh
api() { curl -sS "127.0.0.1:8080$3" -X "$2" -H "Authorization: Bearer $1" ${4:+--json "$4"}; }

# Prints some fields of a reply.
show() { python3 -c 'import json, sys; print(sys.argv[1].format(**json.load(sys.stdin)))' "$1"; }

# Claims the first job that's offered, and reports on it.
work() {
  job=$(api "$1" GET /jobs | show '{jobs[0][id]}')
  api "$1" POST "/jobs/$job/claim" | show '{claimed_by} claims the {task} on {bike[label]}.'
  api "$1" POST "/jobs/$job/$2" "$3" | show '  Afterward, its stage is {stage}.'
}

# cora lets ann in, and gives them both skills.
cora=$(curl -sS 127.0.0.1:8080/login --json '{"name":"cora","password":"a long password"}' | show '{token}')
ann=$(curl -sS 127.0.0.1:8080/join --json '{"name":"ann","password":"another password"}' | show '{token}')
api $cora PUT /people/$(api $ann GET /me | show '{id}') \
  '{"role":"volunteer","skills":["inspection","drivetrain"]}' | show '{name} is a {role}.'
api $cora PUT /people/$(api $cora GET /me | show '{id}') \
  '{"role":"coordinator","skills":["safety_check"]}' | show '{name} is a {role}.'

# Two bikes come in. One needs a chain, and the other is a wreck that has one.
red=$(api $ann POST /bikes '{"label":"Red Raleigh"}' | show '{id}')
work $ann inspected '{"frame_is_sound":true,"parts":[{"kind":"chain","sizes":{"speeds":"8"},"condition":"seized"}]}'
wreck=$(api $ann POST /bikes '{"label":"Bent Giant"}' | show '{id}')
work $ann inspected '{"frame_is_sound":false,"parts":[{"kind":"chain","sizes":{"speeds":"8"},"condition":"good"}]}'

# cora approves what's proposed, ann moves the chain, and cora checks her work.
api $cora GET /proposals | show 'Strip {proposals[0][donor][label]} to finish {would_finish[0][label]}.'
api $cora PUT /bikes/$wreck/decision '{"decision":"donor"}' | show '{label} is a {decision}.'
work $ann removed '{"bin":"A1"}'
work $ann fitted
work $cora checked '{"passed":true}'
api $cora POST /bikes/$red/ride-out | show '{label} is {stage}. It was passed by {passed_by}.'
```

It prints this:

```text
ann is a volunteer.
cora is a coordinator.
ann claims the inspection on Red Raleigh.
  Afterward, its stage is in_repair.
ann claims the inspection on Bent Giant.
  Afterward, its stage is beyond_repair.
Strip Bent Giant to finish Red Raleigh.
Bent Giant is a donor.
ann claims the removal on Bent Giant.
  Afterward, its stage is beyond_repair.
ann claims the fitting on Red Raleigh.
  Afterward, its stage is in_repair.
cora claims the safety_check on Red Raleigh.
  Afterward, its stage is ready.
Red Raleigh is ridden_out. It was passed by cora.
```

## Routes

Anyone may join, but sees only `/me` until a coordinator lets them in. ★ is for coordinators only.
Errors look like `{"error":"own_repair","message":"…"}`. A write that's repeated with the same
`idempotency-key` header is done once.

| Route | Body | What it does |
|-|-|-|
| `POST /join`, `/login` | `name`, `password` | Returns a bearer `token`, which `POST /logout` ends |
| `GET /healthz` | | Gets 200 while the server is up, and takes no token |
| `GET /me` | | Your id, role and skills |
| `GET /people` ★ | | Everyone's, in the order that they joined. `?limit=` is a page's size, from 1 to 200, and is 100 if left out. For the next page, pass `next` as `?from=` |
| `PUT /people/:id` ★ | `role`, `skills` | The role is `outsider`, `volunteer` or `coordinator` |
| `POST /people/:id/replace` ★ | `with` | Gives this account's role and skills to the one whose id is `with`, and returns that one |
| `POST /bikes` | `label` | Takes in a bike, and releases its inspection |
| `GET /bikes` | | Closest to riding out first. Each counts its `needs`, its `shortages`, and the parts `on_order` that have yet to arrive |
| `GET /bikes/:id` | | Its parts and jobs, who repaired it, who passed it, and its `failed_checks` |
| `GET /proposals` ★ | | Bikes worth stripping, what each would supply, and the bikes that they `would_finish` or `would_stall` |
| `PUT /bikes/:id/decision` ★ | `decision`, `even_if_whole` | `donor` approves stripping it, `keeper` stops it being proposed, and `undecided` is neither |
| `POST /bikes/:id/reinspect`, `/ride-out`, `/scrap` ★ | | Has it inspected afresh, or signs it out |
| `POST /stock` | `kind`, `sizes`, `bin` | Adds a good loose part. See also `GET /stock` and `DELETE /stock/:id` |
| `GET /jobs` | | Jobs that you have claimed or may claim, most useful first. `?all=true` lists everyone's |
| `POST /jobs/:id/claim`, `/hand-back` | | A coordinator may hand back anyone's job |
| `POST /jobs/:id/inspected` | `frame_is_sound`, `parts` | Each part has a `kind`, `sizes` and a `condition` |
| `POST /jobs/:id/removed` | `bin` | The part is off the donor, so its fitting is released |
| `POST /jobs/:id/fitted` | | The last fitting releases the bike's safety check |
| `POST /jobs/:id/faulty` | `condition`, `discard` | The promised part is no use, so another is looked for. A loose one is thrown away |
| `POST /jobs/:id/checked` | `passed`, `faults`, `note` | Each fault, if there are any, has a `part` id and a `condition`. Only a failure may have a `note`, of 1 to 500 bytes |
| `PUT /prices/:kind` ★ | `price` | In whole cents, from 0 to 1,000,000. See also `GET /prices` and `DELETE /prices/:kind` ★ |
| `GET /shopping?budget=5000` ★ | | The `bikes` that this many cents would finish, cheapest first, each with its `cost` and what to `buy`. Also the `total`, and the kinds that are `unpriced` |
| `POST /orders` ★ | `need` | Orders a part for that need alone. See also `GET /orders` and `DELETE /orders/:id` ★ |
| `POST /orders/:id/arrived` | `bin`, `sizes` | Returns the new part. If it fits, it's kept for the need, and its fitting is released |

- **The skills** are `inspection`, `wheels`, `brakes`, `drivetrain`, `steering`, `general` and
  `safety_check`. src/parts.stet lists the kinds of part, and the skill that each takes.
- **A part's condition** is `good`, or one of the faults `worn_out`, `seized`, `cracked` and
  `missing`.
- **Sizes** are texts by name, as in `{"diameter":"27.2"}`. Case and surrounding spaces don't count.
  A value is a number if it's digits, perhaps with a point and more digits, and perhaps then "mm",
  with or without one space. Equal numbers match, so "27.20" fits "27.2 mm". Fractions, commas and
  other units aren't understood, and are compared as text, so "1 3/4" doesn't fit "1.75".
- **`seized` on a fitting** gets 409 `which_part` without `"discard": true`, because the loose part
  would be thrown away. If it's the old part that won't come off, hand the job back and tell a
  coordinator. Other faults, and removals, ignore `discard`.
- **A failed safety check** stays with its bike for good, and bars nothing. The bike, its inspection
  and its safety check all show its `failed_checks`, oldest first. Each has the checker's name as
  `by`, the `kind` and `condition` of its `faults`, and any `note`.
- **A replaced account** is an outsider for good, and shows `replaced_by`. Giving it a role, or naming
  it in another replacement, gets 409 `replaced`. A replacement that would lower the role of the
  account in `with` gets 409 `would_demote`.
- **A whole bike** gets 409 `bike_is_whole` if it's made a donor without `"even_if_whole": true`.
- **A removal is on hold** while it's unclaimed, its donor has a sound frame, and the bike that it's
  for is stuck. It then shows `"on_hold":true`, is listed only by `GET /jobs?all=true` and on its
  donor, and gets 409 `on_hold` if it's claimed. Its part is still promised. One that's already
  claimed can be finished.
- **Proposals** use the bins and the approved donors first, then wrecks, and only then give up bikes
  that could be repaired. If you approve them all, the bikes in `would_finish` stop being stuck,
  while those in `would_stall` lose a part to an earlier bike. They don't look for the fewest donors
  or the most bikes finished, so another choice may do better.
- **The shopping list** counts on the wrecks being approved, and gives up no bike that could be
  repaired. It takes the cheapest bike each time, so another choice may finish more for the money.
  To order an item, send its `need`'s `id`.
- **Both leave out a wreck** that's a keeper, that someone is working on, or that's waiting for a new
  inspection. So "the wrecks" are the undecided ones that could be approved now.
- **An order** stands until its part is fitted, reported faulty or deleted from stock, or arrives and
  doesn't fit. Until then its bike isn't proposed, and gets 409 `has_orders` if it's made a donor,
  reinspected or scrapped. In replies, a `need` or a `part` is shown as it is in a job.

## What may surprise you

- Someone with two accounts counts as two people until one replaces the other, so they can pass their
  own repair, and if that bike has ridden out by then, nothing tells you.
- Only a whole bike is refused as a donor, so one that the bins could finish can be approved from an
  old list of proposals, or stay a donor after a new inspection finds its frame sound, with no warning.
- The proposals and the shopping list can give opposite advice, with one saying to strip a bike and
  the other to buy the cheap part that would finish it.
- Ordering a part can leave another bike stuck, with no warning, because the bike that it's for may
  then take a scarce loose part while it waits for the post.
- Near the limit of 200 bikes, `GET /proposals` can take many seconds, and the worst case that has
  been found took 20 of the 30 that a request is allowed.

## What's proved

The proofs are about the workshop's records, and they trust the store and sign-in. Most of the rules
about people, parts and safety are also checked at every change, and a change that broke one would be
refused. A rule that's marked † is proved only of a workshop that began empty on this release. For
data that an earlier release wrote, it has just that check.

**People and jobs**
- Only a coordinator gives out roles and skills, replaces an account, or makes a bike a donor. The
  server's settings can also add a coordinator.
- A replacement gives the new account just the old one's role and skills, and never lowers its role.
  The old account is then an outsider with no skills, and never changes again. A replacement that's
  refused changes neither account.
- People claim jobs only for themselves, and only free ones whose skill they have. Nobody keeps a job
  after losing that skill.
- A job asks for the skill that goes with its task or its kind of part. †
- Sharing out the parts again never gives anyone a job, and never changes or withdraws a claimed one.

**Parts and donors**
- A part is promised to only one bike, is good, and has the kind and every size that the need
  records. †
- Only an approved donor has parts taken off it, though a new inspection can record any part as
  missing, and so can a checker who fails the bike. †
- No removal is claimed while a spare loose part would do, or one that swapping unclaimed promises
  would free. A part that's kept for an order doesn't count. †
- Nobody claims a removal from a bike with a sound frame while the bike that it's for is stuck.
- Deciding on a whole bike doesn't make it a donor without `even_if_whole`, and an inspection that
  finds a bike whole never leaves it a donor.
- Reporting a job as `seized` throws away no loose part without `discard`.
- While an order stands, its part is promised to no other need, and its need is promised no other
  part. †
- Each order is for a need of a bike in repair that isn't a donor, no need has two, and a part that's
  kept for one is in a bin, and fits. A promised part that's reported as removed, fitted or faulty is
  no longer on offer where it was. These aren't checked at every change, so for older data nothing
  covers them. †

**Safety checks**
- Whoever claims a removal or a fitting counts for good as a repairer of the job's bike, which for a
  removal is the donor. An account also counts as having repaired whatever those that it replaced
  did, however far back.
- A fitting is a job on the bike that gets the part. †
- No repairer can claim that bike's safety check or pass it, and only a ready bike rides out.
- After a replacement, the new account has no check of a bike that it counts as having repaired, and
  no such bike is still ready because one of that person's accounts passed it.
- Only the person who has claimed a bike's check can make it ready, and only when it has no needs.
  While it's ready, its parts, its repairers and its checker don't change. †
- A check that sends a whole bike back for a part or an inspection adds a failure to that bike, and
  no failure is ever changed or removed.

**Proposals and the shopping list.** Both are calculations on lists of bikes, needs, parts and
prices, and only the calculations are proved. Bikes take turns, by fewest needs and then longest
wait. The *outcome* of some donors is the bikes that could each get all their parts in their turn, if
those donors were approved.
- `would_finish` is exactly the stuck bikes in the proposals' outcome. `would_stall` is exactly the
  bikes that have no shortage now, and aren't in it.
- The bins, the approved donors and the proposed bikes have enough parts for that whole outcome.
- No bike is proposed that's in the outcome of the wrecks alone.
- A bike with a sound frame is proposed only if it's stuck, the outcome couldn't do without it, and
  the outcome has more bikes than that of the wrecks alone.
- The search for donors, in src/forecast.stet, never panics. It isn't proved to end, and the code
  that calls it isn't covered.
- On the shopping list, each bike buys only for its own needs, and its cost is the sum of their
  prices. The total is the sum of the costs, and is within the budget.
- With the whole list ordered, the wrecks' outcome gains exactly the listed bikes, and loses none.
  Buying fewer parts couldn't finish all of those.

## What's only tested

- **That the records say what people sent.** That includes a bike's frame, parts and sizes, whether
  it passed its check, what a failure says, the accounts that a replacement names, and whether
  `even_if_whole` or `discard` was sent. It also includes that two sizes are recorded alike just if
  they mean the same, and which skill goes with which kind of part.
- **That work gets done,** since a server that released no jobs would keep all the rules above. A
  random workshop checks at each step that no useful part sits idle, and that each finished bike gets
  its check. A brute-force search checks that the parts meet as many needs as they can, and that each
  promise is kept that can be, unless that would take a loose part from a bike with no shortage.
- **That a stuck bike delays no other.** A bike with no shortage never waits for an unclaimed removal
  while a loose part that fits is promised, unclaimed, to a stuck bike, unless it's kept for an order.
  This is also checked at every change of promises, parts or orders.
- **That the proposals and the shopping list are worked out from the right lists,** which is what
  stops a keeper from being proposed, and that the replies and each proposal's `supplies` are right.
- **That they come true,** that any are made at all, and their other rules, such as taking the
  cheapest bike each time and naming the right kinds as `unpriced`. A plain model judges both in
  made-up workshops of up to forty bikes. It then approves and orders it all, in a shuffled order,
  and compares what happens with what was forecast.
- **That nothing gets around a proved rule.** Nobody reports on a job without claiming it, no other
  route makes a donor, and a need goes away only by a fitting, a new inspection or its bike's leaving.
- **That nothing is refused or undone for no reason.** No other job is put on hold, and a replacement
  leaves other jobs and checks alone. An ordered part that fits is kept and gets its fitting, and no
  order ends too soon.
- **The rest,** which includes what replies show, the order of the lists and of refusals, finding
  another source after a fault, which routes each role may use, who may hand a job back, races and
  crashes, and that the built server answers at its limits.
