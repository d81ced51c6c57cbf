# Reviews

## 2027-01-09, at 763295d

**No bug found.** All of this was tried on the built server, over HTTP:
- 686 random workshops of 160 steps, against a model written for this review. It judged the
  promises, the proposals and the shopping list, whether both came true, who may check a bike, and
  that no job is withdrawn by a restart or an unrelated change.
- 159 random workshops of 200 bikes, with up to 2,000 loose parts. The proposals came true in each,
  and the slowest request took 0.7 s.
- Strangers, outsiders and volunteers on routes that aren't theirs. Odd ids, labels, sizes, prices
  and budgets. Repeats with an `idempotency-key`, also across a restart.
- Races of claims, reports, orders and arrivals, of two coordinators demoting each other, and of a
  check with a replacement. A repairer's and a checker's accounts both replaced by a third.
- Kills during writes, which lost nothing that had been answered. A log cut short, and a second
  server on the same data, were both refused. Data reached through a link, and data from the first
  release, both opened.

**For the owner to decide.** Each of these was seen. The rules allow it, but it could hurt someone.
1. **A bike can ride out on its repairer's own check, and nothing says so later.** ann fits a brake,
   joins again as ann2, is let in by `PUT /people/:id`, and passes the bike. It rides out. Replacing
   ann with ann2 then gets a plain 200. Should the reply name such bikes, so they can be called back?
2. **A replacement with the ids the wrong way round goes through, for good.** Replacing the new
   outsider ann2 with the volunteer ann gets 200. ann loses her role and skills, and ann2 can never
   be let in, so she has to join a third time. Naming the wrong person in `with` demotes them too,
   even a coordinator, if there's another. Should replacing an outsider be refused?
3. **A bike that could roll can be made a donor with no warning.** It's proposed, the tube and grips
   that it lacks then turn up in the bins, and approving it from the earlier list gets 200. Likewise
   a wreck that's approved stays a donor when a new inspection finds its frame sound, and just a tube
   missing, with one in the bins. Should `bike_is_whole` cover any bike with no shortage?
4. **The proposals can leave fewer bikes rolling.** A needs a chain, a saddle and a fork. The later
   bikes B and C need three parts each, which the bins have, including the only chain and saddle. A
   wreck with a fork is proposed, which finishes A and stalls both B and C. `would_stall` does say
   so. Should that wreck be proposed at all?
5. **The proposals and the shopping list can give opposite advice.** D needs a tube, priced at 300,
   and has the chain that R needs. The proposals say to strip D, while the list says to buy its tube.
   Should a proposal show what finishing the donor would cost?
6. **Sizes that are typed differently, or not at all, go unnoticed.** With a "27.20" seatpost in the
   bins, a donor is stripped for a "27.2" one. An ordered "27.2" seatpost that arrives as "27.2mm"
   ends its order, with a plain 200. A rear wheel that's needed with no sizes is promised a 20-inch
   one, whatever the bike. Should sizes be compared as numbers, and should some kinds require them?
