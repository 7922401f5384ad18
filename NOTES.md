# Notes

## Rules that must always hold
1. A layout is checked, and gets its suggestion, at its planned cycle, or else at the shortest that clears the traffic. It never passes unless that cycle clears all that arrives, and the signs and sight lines cover that cycle's queues on every road.
2. Every approach is checked separately, side roads included, and one bad approach fails the layout.
3. An approach passes only if its drivers meet every sign that the tables ask for, in order, and spaced to the foot as the tables say.
4. Distances come from the supplied tables alone. A speed that they don't list is never guessed at.
5. No queue ends beyond the sign that warns of it, or so near it that drivers have too little warning. That's the row's `warning_sign`, or else the first sign.
6. On any road, no hill hides the flagger, or the back of the queue at any length that it grows through, from a driver who needs to stop. Road that wasn't surveyed is never taken to be clear. A side road inside the zone is traced only as far as its flagger. Outside the zone, a vehicle waiting at its junction has to be seen too, at the side road's own sight distance, whichever signs serve it.
7. Moving a side road's flagger back never shortens the cycle or raises the capacity.
8. Naming a `warning_sign` never turns a fail into a pass.
9. Doing just what a suggestion prints gives the layout that `--save` writes, and that layout always passes against the same tables.
10. A suggestion never gives up any of the work zone, and changes nothing but flaggers and signs.
11. No pair of flagger stations with a smaller total move passes under the rules for a suggestion, and "No suggestion" means that none does.
12. `--save` never replaces anything.
13. A side road is never told that it needs a sign that wouldn't count on that road.
14. A name in a report or a suggestion means just one approach.

## Other rules
- A field that isn't known is refused with exit code 2.
- A sign that isn't in the row, or that stands at or past the flagger, is listed as not counted. It's no warning, and no fault either.
- A sign may be repeated. Every copy has to be in order, and is spaced to the first copy of the next sign. Two different signs at one station are out of order.
- A `warning_sign` is matched as sign names are, and the report spells it as the row's list does. An unknown one is refused even in a row that no approach uses.
- `warning_ft` is measured from the first counted copy that the approach's drivers pass. If they pass none, the report has the missing sign or the lack of warning, and says nothing of the queue's distance unless the queue is endless.
- A distance equal to the table's passes.
- Ground is worked out at each whole foot. A sight line that touches it is blocked, and the view has to be unbroken for the whole sight distance.
- Where a profile is too short, the part that it covers is traced, and the report asks for just the stations that are missing.
- A side road's turn adds the distance from its flagger to the junction, or 0 if it has none. Each turn's drive is rounded up once, to whole seconds.
- The report measures a side road's own queue from the main road's flagger, if that road joins outside the zone.
- A queue holds at least one vehicle, even where the count is zero.
- When the lane is overloaded, signs and the view of the head of each queue are checked. The endless queue reaches every junction, so each side road needs its own signs.
- If the time lost between turns is more than the longest cycle, the lane is overloaded even where every count is zero.
- If no cycle that the agency allows can clear the traffic, the report's second line ends with "OVER CAPACITY.", whether or not a cycle is planned. Otherwise it gives the cycle, and if a planned one is too short, a third line gives the shortest. The capacity is always what the agency's longest cycle can clear.
- A junction at a flagger's station is inside the zone.
- A refusal for a flagger outside the zone names the first such road.
- For a repeated name, `up` comes first, then `down`, then the side roads in order. The message spells the name as the later approach does.
- A refusal gives the line at fault, unless it's for a rule that spans a whole file or both files. In a list, that's the line of the first station that doesn't rise, or the first speed or sign that repeats an earlier one, and the message names it.
- A suggested sign may stand beyond the profile, since signs aren't traced. An approach fails at a pair where a new sign's station would be too large for a layout to hold.
- If a new series needs more warning, the gap after the warning sign widens first, up to its `max_ft`, then the next toward the stop, and so on.
- A suggestion gives each approach's flagger, then its old signs to take down, then its new ones. The old ones are in the layout's order and spelling, and are listed even if a new one goes at the same station.
- A new series replaces even an old sign that stood past the flagger. In a saved layout it comes after the signs that stay.
- An approach counts as passing at a pair even if others fail there. So when each passes somewhere, but never all at once, "No suggestion" names none of them.
- After those names come the missing rows, whatever else is wrong with the pairs that cover those junctions. Last is the cycle of the suggestion that there would be with no `cycle_seconds`, whose layout isn't saved. An overloaded lane gets none of these lines.
- `--save` refuses a name that's taken, even by a folder or a broken link, and even if there's nothing to suggest. If the write fails, the report and the suggestion are still printed.
