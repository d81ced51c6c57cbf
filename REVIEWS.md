# Reviews

## 2027-01-09, at 763295d

**No bug found.** All of this was tried on the built server, over HTTP:
- 686 random workshops of 160 steps, against a model written for this review. It judged the
  promises, the proposals and the shopping list, whether both came true, who may check a bike, and
  that no job is withdrawn by a restart or an unrelated change.
- 159 random workshops of 200 bikes, with up to 2,000 loose parts. The proposals came true in each,
  and the slowest request took 0.7 s.
- Strangers, outsiders and volunteers on routes that aren't theirs. Odd ids, labels, sizes, prices
  and budgets. Repeats with an `idempotency-key`, also across a restart.
- Races of claims, reports, orders and arrivals, of two coordinators demoting each other, and of a
  check with a replacement. A repairer's and a checker's accounts both replaced by a third.
- Kills during writes, which lost nothing that had been answered. A log cut short, and a second
  server on the same data, were both refused. Data reached through a link, and data from the first
  release, both opened.

**For the owner to decide.** Each of these was seen. The rules allow it, but it could hurt someone.
1. **A bike can ride out on its repairer's own check, and nothing says so later.** ann fits a brake,
   joins again as ann2, is let in by `PUT /people/:id`, and passes the bike. It rides out. Replacing
   ann with ann2 then gets a plain 200. Should the reply name such bikes, so they can be called back?
2. **A replacement with the ids the wrong way round goes through, for good.** Replacing the new
   outsider ann2 with the volunteer ann gets 200. ann loses her role and skills, and ann2 can never
   be let in, so she has to join a third time. Naming the wrong person in `with` demotes them too,
   even a coordinator, if there's another. Should replacing an outsider be refused?
3. **A bike that could roll can be made a donor with no warning.** It's proposed, the tube and grips
   that it lacks then turn up in the bins, and approving it from the earlier list gets 200. Likewise
   a wreck that's approved stays a donor when a new inspection finds its frame sound, and just a tube
   missing, with one in the bins. Should `bike_is_whole` cover any bike with no shortage?
4. **The proposals can leave fewer bikes rolling.** A needs a chain, a saddle and a fork. The later
   bikes B and C need three parts each, which the bins have, including the only chain and saddle. A
   wreck with a fork is proposed, which finishes A and stalls both B and C. `would_stall` does say
   so. Should that wreck be proposed at all?
5. **The proposals and the shopping list can give opposite advice.** D needs a tube, priced at 300,
   and has the chain that R needs. The proposals say to strip D, while the list says to buy its tube.
   Should a proposal show what finishing the donor would cost?
6. **Sizes that are typed differently, or not at all, go unnoticed.** With a "27.20" seatpost in the
   bins, a donor is stripped for a "27.2" one. An ordered "27.2" seatpost that arrives as "27.2mm"
   ends its order, with a plain 200. A rear wheel that's needed with no sizes is promised a 20-inch
   one, whatever the bike. Should sizes be compared as numbers, and should some kinds require them?

## 2027-01-09, at 91c3069

**No bug found.** This review looked where the last one didn't. On the built server:
- Data from five earlier releases, in 150 random workshops left with work under way. Each opened with
  its bikes, parts, people and claimed jobs intact, took more work, and was the same after a restart.
- Misspelled, repeated and mistyped JSON fields, which are all refused. Sizes such as `1⅛`, names
  that differ only in case, and paging through 237 people.
- Settings that name an existing member, who isn't promoted, and recovering a lost coordinator.
- A data file that can't grow, which gets 507 and loses nothing. 6,000 bikes ridden out, with no
  slowing. README.md's example, as written.
- An approval built to move thousands of promises, which took 1.9 s.

On a copy of the matching and the forecast, called directly:
- Over a million plans, each a step on from the last. None broke rule 11, changed when planned again
  or after a claim, or withdrew a job that a flow model could keep at no cost to any bike.
- Over 100,000 workshops of 200 bikes, in search of slow proposals. See 11.

**For the owner to decide,** as well as the six above. Each was seen, and the rules allow it.

7. **A failed safety check can leave no trace.** bob fails Red for a bent frame, so he names no part,
   and a `note` gets 400. Red's repairer ann inspects it as sound, with `"parts":[]`. dan's check
   then shows nothing of bob's, he passes it, and it rides out. Should a failure and its reason stay
   on the bike until it passes?
8. **A repairable donor is still stripped once the reason has gone.** Gray lacks only grips, and is
   proposed and approved to give Red its chain. Then a chain and grips turn up in the bins. Red gets
   the loose chain, but Gray keeps three removals, all for a bike that stays stuck, and nothing says
   that Gray could now roll. Should a repairable donor be stripped only for bikes with no shortage?
9. **Ordering a part can stall a bike that could roll today.** Red needs a chain and a fork. The later
   Blue needs a chain and a saddle, and has both fittings. Ordering Red's fork gets a plain 201, and
   gives Red the only chain. Blue is now stuck, and Red heads `GET /bikes` while it waits for the post.
   The shopping list says to buy both of Red's parts, so this takes ordering just one. Should an
   order say which bikes it would stall?
10. **`faulty` can't say what really went wrong.** A seatpost that's stuck in the frame is naturally
    reported as `seized`, but that throws away the good one that was to replace it, and promises
    another. Three such reports deleted all three in the bins. And a donor's part that isn't there
    can't be reported as `missing` (400). Handing that job back just offers it again.
11. **Proposals can take many seconds near the limit of 200 bikes.** The bins hold 392 brake pads, a
    chain, a saddle and a tire. Blue needs the last three, Green needs a chain and a stem, and Gray
    has a stem and needs a headset. 197 more bikes need four pads each. `GET /proposals` takes 4 to
    7 s to propose nothing, against 0.1 s without the first three bikes, and 0.02 s with forty bikes.
    The worst that a search could build took 20 s, of the 30 s that a request is allowed. Each got
    200, and eight of the first kind at once didn't hold up other requests.
