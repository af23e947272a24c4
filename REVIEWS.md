# Reviews

## 2027-01-07, at ec4a0b4
Two bugs. Below, numbers are hours from now, and a booking is for a compact and is confirmed at once
unless it says otherwise.

### What was tried
On the built server: odd times, ranks and names, paging through ties, strangers on a booking's
routes, changes of role, races for a hold, a pickup and a return, a repeated request across a kill,
data saved by the first version, and the README's example. In scenes: three days down, a clock that
goes back, and returns from a second to weeks late. For size: nine fleets of up to 200 branches, 30
classes or 8,000 bookings, whose slowest change took 67 ms, 240 drawn schedules with 12 classes, and
the chains in bug 2. Nothing else went wrong.

### Bug 1. A customer can extend into someone else's vehicle, by booking a trip and canceling it
North and south have one compact each.
1. Ann books north to north, 30–50.
2. Bob books north to north, 0–4, and picks up north's compact. Extending to north at 60 gets 409
   `no_vehicle`, as it should.
3. Bob books south to north, 5–10. The same extension now gets 200.
4. Bob cancels the trip from south, and gets 200.

**Right:** Ann still has a compact at the end. By rule 12 in NOTES.md, nobody's extension takes her
vehicle. By rule 10, a cancellation doesn't flag her while a trip that was promised after hers has
one of that stock's vehicles.

**Seen:** Ann is flagged. Bob keeps the compact until 60, and his bill is the plain 12000. Steps 3 and
4 need no staff and cost nothing, and staff can't undo the extension.

Ann is also flagged if Bob lets the trip from south lapse, or if his extension is to south at 4. So
she is with no extension, if he books south to north, 5–10, and north to north, 0–60, picks up the
second and cancels the first.

### Bug 2. A return, a delay or a cancellation can't be recorded, well below the README's size
West has the only compact. Ann books west to north, 0–4. Then 80 customers make 8,000 bookings, north
to south and back by turns: booking n, from 0, is for 8 + 8n to 14 + 8n. All are accepted.

**Right:** Ann can cancel, and an agent can record her return wherever it happens. The bookings that
are left short are flagged. NOTES.md says that these are never refused for lack of stock, and
README.md's Size rules out only stocks "much larger than" 11,000 trips.

**Seen:** each of these gets 422 `over_cpu` after a second, and nothing is saved:
- Ann's cancellation, or a manager's of her booking, on all three tries.
- Retiring the compact.
- After her pickup and a delay until 12, her return to west, on all three tries. The compact stays
  `out`, and she has no bill.

It's borderline from 5,000 bookings for the cancellation, and from 6,000 for the return and for a
delay until 87000. An honest schedule is unlikely to have such a chain, but anyone who joins can
make one. A lapse of Ann's booking did go through.

### For the owner to decide
README.md or NOTES.md allows each of these, or can be read to. Each was seen, and could hurt a user.
1. **A customer who's waiting for a flagged transfer doesn't keep their place.** North's one compact
   is out until 4, a transfer takes it south at 6–20, and Cyd books it there for 30–40. A delay until
   10 flags both. A new booking at north for 50–60 is then accepted, and Cyd stays flagged even when
   the delay is withdrawn. The late driver's extension to 60, refused before the delay, is also
   accepted after it. With a booking in the transfer's place, the new one is refused.
2. **A latecomer can be served first.** In the old trick, Ann books 30–50, and Bob's 29–49 is flagged
   when he cancels the trip that was to bring its vehicle. If Ann's compact is then retired and
   replaced, Bob gets the new one and Ann stays flagged.
3. **A vehicle can stand idle while a customer is flagged.** North's one van is booked for 20–40, and
   a one-way van booking for 21–30 is flagged. Ann's compact for 50–60 is retired. She's flagged,
   though the van is free from 41 and the other booking's return time is 30.
4. **Nobody is moved to make room.** Ann's compact for 10–35 is retired. Bob has the sedan for 30–40,
   and the van is taken only for 10–20. Ann is flagged, though Bob could have the van and she the sedan.
5. **There's no swap at the counter** (the open question in NOTES.md). Ann has the compact for 0–4, and
   Bob is upgraded to the van for 2–6. Handing Ann the van gets 409 `no_vehicle`.
6. **Two free bookings can take an upgrade away.** Ann is upgraded to the van for 30–50. Bob books a
   compact into north, so that her upgrade is taken back, books the van, and cancels the compact. Ann
   is flagged.
7. **A customer pays for the time that they were flagged.** Bob books 5–77, and has no vehicle until
   70. He's billed all 12000, and a waiver covers only extra charges.
8. **One free booking ties up a vehicle for ten years,** until staff cancel it.
