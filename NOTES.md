# Notes

## Open questions
- **Does a flagged booking count in the projected stock?** If it did, one shortage would leave the
  stock below zero, and every hold and transfer would be refused, even the transfer that mends it.
  So it doesn't. But it keeps its place: nothing new may take a vehicle that it's waiting for.
- **Can others count on the vehicle that a one-way hold would bring?** Not until it's confirmed.
  Otherwise a hold that ran out would strand them.
- **Is a late return charged for?** The spec names no fee, so no. Everyone pays the quoted price.

## Rules that must always hold
1. No branch promises a vehicle that it won't have. A hold, change or transfer that would take any
   projected stock below zero, at any future moment, is refused.
2. I pay the price that I was quoted, whatever class I'm given.
3. If my vehicle won't be there, I get a higher class if one can be spared, and otherwise staff are
   told. I'm never given a lower class.
4. Nobody else's hold, change, transfer or upgrade takes my vehicle.
5. A hold that has expired can't be confirmed, and keeps no vehicle.
6. A vehicle is never handed to two people at once.
7. Only staff and I can see or cancel my booking. Only staff record what happens at the counter,
   and only managers change prices, ranks, the fleet and transfers.
