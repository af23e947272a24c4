# Reviews

## 2027-01-07, at ec4a0b4
Two bugs. Below, numbers are hours from now, and a booking is for a compact and is confirmed at once
unless it says otherwise.

### What was tried
On the built server: odd times, ranks and names, paging through ties, strangers on a booking's
routes, changes of role, races for a hold, a pickup and a return, a repeated request across a kill,
data saved by the first version, and the README's example. In scenes: three days down, a clock that
goes back, and returns from a second to weeks late. For size: nine fleets of up to 200 branches, 30
classes or 8,000 bookings, whose slowest change took 67 ms, 240 drawn schedules with 12 classes, and
the chains in bug 2. Nothing else went wrong.

### Bug 1. A customer can extend into someone else's vehicle, by booking a trip and canceling it
North and south have one compact each.
1. Ann books north to north, 30–50.
2. Bob books north to north, 0–4, and picks up north's compact. Extending to north at 60 gets 409
   `no_vehicle`, as it should.
3. Bob books south to north, 5–10. The same extension now gets 200.
4. Bob cancels the trip from south, and gets 200.

**Right:** Ann still has a compact at the end. By rule 12 in NOTES.md, nobody's extension takes her
vehicle. By rule 10, a cancellation doesn't flag her while a trip that was promised after hers has
one of that stock's vehicles.

**Seen:** Ann is flagged. Bob keeps the compact until 60, and his bill is the plain 12000. Steps 3 and
4 need no staff and cost nothing, and staff can't undo the extension.

Ann is also flagged if Bob lets the trip from south lapse, or if his extension is to south at 4. So
she is with no extension, if he books south to north, 5–10, and north to north, 0–60, picks up the
second and cancels the first.

### Bug 2. A return, a delay or a cancellation can't be recorded, well below the README's size
West has the only compact. Ann books west to north, 0–4. Then 80 customers make 8,000 bookings, north
to south and back by turns: booking n, from 0, is for 8 + 8n to 14 + 8n. All are accepted.

**Right:** Ann can cancel, and an agent can record her return wherever it happens. The bookings that
are left short are flagged. NOTES.md says that these are never refused for lack of stock, and
README.md's Size rules out only stocks "much larger than" 11,000 trips.

**Seen:** each of these gets 422 `over_cpu` after a second, and nothing is saved:
- Ann's cancellation, or a manager's of her booking, on all three tries.
- Retiring the compact.
- After her pickup and a delay until 12, her return to west, on all three tries. The compact stays
  `out`, and she has no bill.

It's borderline from 5,000 bookings for the cancellation, and from 6,000 for the return and for a
delay until 87000. An honest schedule is unlikely to have such a chain, but anyone who joins can
make one. A lapse of Ann's booking did go through.

### For the owner to decide
README.md or NOTES.md allows each of these, or can be read to. Each was seen, and could hurt a user.
1. **A customer who's waiting for a flagged transfer doesn't keep their place.** North's one compact
   is out until 4, a transfer takes it south at 6–20, and Cyd books it there for 30–40. A delay until
   10 flags both. A new booking at north for 50–60 is then accepted, and Cyd stays flagged even when
   the delay is withdrawn. The late driver's extension to 60, refused before the delay, is also
   accepted after it. With a booking in the transfer's place, the new one is refused.
2. **A latecomer can be served first.** In the old trick, Ann books 30–50, and Bob's 29–49 is flagged
   when he cancels the trip that was to bring its vehicle. If Ann's compact is then retired and
   replaced, Bob gets the new one and Ann stays flagged.
3. **A vehicle can stand idle while a customer is flagged.** North's one van is booked for 20–40, and
   a one-way van booking for 21–30 is flagged. Ann's compact for 50–60 is retired. She's flagged,
   though the van is free from 41 and the other booking's return time is 30.
4. **Nobody is moved to make room.** Ann's compact for 10–35 is retired. Bob has the sedan for 30–40,
   and the van is taken only for 10–20. Ann is flagged, though Bob could have the van and she the sedan.
5. **There's no swap at the counter** (the open question in NOTES.md). Ann has the compact for 0–4, and
   Bob is upgraded to the van for 2–6. Handing Ann the van gets 409 `no_vehicle`.
6. **Two free bookings can take an upgrade away.** Ann is upgraded to the van for 30–50. Bob books a
   compact into north, so that her upgrade is taken back, books the van, and cancels the compact. Ann
   is flagged.
7. **A customer pays for the time that they were flagged.** Bob books 5–77, and has no vehicle until
   70. He's billed all 12000, and a waiver covers only extra charges.
8. **One free booking ties up a vehicle for ten years,** until staff cancel it.

## 2027-01-07, at 4f62aee
One more bug, which is akin to bug 2. No code has changed since the review above, so its findings
stand, and this one goes on with its numbers and its way of writing cases.

### What was tried
All on the built server:
- 300 drawn schedules, with up to 7 branches, 5 classes and 174 flagged trips, and about 120,000
  steps in all. After each step a model, written apart from the tests' own, checked the stock, which
  holds and transfers are accepted, rules 4, 8 and 10, and that no upgrade is missed or kept without
  need. They always agreed. No deadline passes in these.
- Overdue vehicles and lapses on the real clock, the same setbacks in another order, and withdrawn
  delays.
- From 3 to 100 classes with thousands of flagged bookings, and ordinary requests in that state.
- Twelve customers at once through five kills, which lost nothing that was acknowledged. Another
  customer's cursor or idempotency key, a repeat after a demotion, a logout across a restart, a
  transfer's id on a booking's routes, odd JSON numbers, and joining under the first manager's name.
- A journal that's damaged, emptied, missing or cut short, and a data folder that's replaced in use,
  linked or opened twice. Only one of these lost data: a journal that was cut in half after a kill
  started with 16 of its 40 bookings, and a line in the log. That's how the store starts.

### Bug 3. With many classes, flagged bookings stop pickups and returns that have nothing to do with them
There are 100 classes, ranked 1 to 100. A compact is the lowest, and a van the highest. West has the
only compact, and north and south have a van each.
1. Ann books a van north to north, 0–4, and picks it up. She also books vans north to west, 6–7, and
   south to west, 0–4.
2. Bob books west to north, 1–4. Then 30 customers make 3,000 bookings, north to south and back by
   turns, at the times in bug 2.
3. Bob changes his booking to end in four seconds, and lets it lapse. The 3,000 are rightly flagged.

**Right:** an agent can record Ann's return at north and her pickup at south, and cancel a flagged
booking. README.md's Size allows 11,000 trips, and gives no limit on classes. With 3 classes, each
of these takes about 30 ms or less.

**Seen:** all three get 422 `over_cpu` after a second, on all three tries. Ann's van stays `out`, and
she has no bill. So staff can't use README.md's remedy of canceling the bookings. Adding a compact at
north did end it.

In bug 2 only the change that flags the chain is refused. Here that one is saved, and the ordinary
ones after it are refused. With 3,000 flagged, a hold of another class took 44 ms with 12 classes,
180 ms with 30 and 530 ms with 60, and was refused with 79. With 60 classes and 5,000 flagged, a hold
and a cancellation were refused. With 30 and 8,000 nothing was, but a cancellation took 750 ms. So a
fleet with a dozen classes is safe from this.

### For the owner to decide
README.md or NOTES.md allows each of these, or can be read to. Each was seen, and could hurt a user.

9. **A return that's one second late can give a customer's vehicle away for good.** North's one
   compact is out with Bob, and due in a moment. Ann has it for 1.25–30. Bob books south's compact to
   north, books north's for 2–40, and cancels the first, so he's flagged. If his return is recorded a
   second early, Ann keeps the compact. If it's a second late, Ann is flagged and Bob has it, though
   it's clean 15 minutes before her pickup. She was promised first and is first in the waiting order,
   and he pays no late charge. It needs no trick: with Ann at 6–30 and someone flagged at 10–40 by a
   retirement, a delay from 4 to 6 that's withdrawn at once does the same.
10. **A transfer that nobody counts on can keep a vehicle from a flagged customer.** North's two
    compacts are out until 3. Ann books 5–30, and a transfer takes one south at 10–20. One is delayed
    until 6 and then the other until 50, and the first is returned at once. Ann stays flagged, and the
    transfer has the compact. With the same delays in the other order, Ann has it. NOTES.md says "A
    transfer gives way to a waiting booking", but README.md says that nobody who has a vehicle is moved.
11. **A customer can take another's van at a compact's price, for nothing.** North has a van, and south
    has a van and a compact. Bob books a compact south to north, 5–10, and one at north, 30–50. Ann
    books north's van, 30–50. Bob books south's van to north, 5–10, and cancels both trips from south,
    the compact first. He's upgraded to the van and Ann is flagged, since his upgrade counts from when
    he booked the compact.
12. **Any customer can flag a transfer.** One takes north's only compact south at 30–40, so Bob's
    29–49 at north is refused. He books west's compact to north, 5–10, books 29–49, and cancels the
    first. He has the compact, and the transfer is flagged.
13. **Staff can't tell who a flagged customer is.** `GET /flagged` shows no customer, and
    `GET /bookings/:id` shows only a member's id. No route gives that member's name, lists their
    bookings for staff or shuts them out. So staff can't warn them, and have to look at bookings one by
    one to find those of someone who's tying up vehicles.
14. **A slip at the counter can't be put right.** After a return is recorded at the wrong branch, the
    right one gets 409 `wrong_status`. The bill keeps its 2500 until a manager waives it, and the
    vehicle has to be retired and added again. A booking that's been picked up can't be canceled, and
    a vehicle that's out can't be retired, so a stolen one needs a return that never happened.
