# Notes

## Open questions about the spec
None.

## Rules that must always hold
1. If more traffic arrives than alternating traffic can clear, the layout never passes. With a planned cycle, it's that cycle that has to clear it.
2. Every approach is checked separately, side roads included, and one bad approach fails the layout.
3. An approach passes only if its drivers meet every sign that the tables ask for, in order, and spaced to the foot as the tables say.
4. Distances come from the supplied tables alone. A speed that they don't list is never guessed at.
5. No queue ends beyond the sign that warns of it, or so near it that drivers have too little warning. That's the row's `warning_sign`, or else the first sign.
6. No hill hides the flagger, or the back of the queue at any length that it grows through, from a driver who needs to stop. Road that wasn't surveyed is never taken to be clear.
7. In a layout that passes, no hill or unsurveyed ground hides a side road's queue from its drivers. Inside the zone, the road is traced only as far as its flagger. Outside the zone the same goes for a vehicle waiting at its junction, at the side road's own sight distance, whichever signs serve it.
8. Moving a side road's flagger back never shortens the cycle or raises the capacity.
9. Naming a `warning_sign` never turns a fail into a pass.
10. A suggested layout, saved and checked against the same tables, always passes.
11. A suggestion never gives up any of the work zone, and changes nothing but flaggers and signs.
12. No pair of flagger stations with a smaller total move passes under the rules for a suggestion, and "No suggestion" means that none does.
13. `--save` never replaces anything.
14. In a layout that passes, the signs and sight lines cover the queues of its planned cycle, on every road.
15. A layout without `cycle_seconds` is checked, and gets its suggestion, at the shortest cycle that clears the traffic.
16. Doing just what a suggestion prints gives the layout that `--save` writes, and it passes.
17. A side road is never told that it needs a sign that wouldn't count on that road.
18. A name in a report or a suggestion means just one approach.

## Other rules
- A speed with no row of its own in the right table stops the check, with exit code 2. So does a field that isn't known.
- Signs match the tables by name, ignoring case and spaces at the ends. One that isn't in the row, or that stands at or past the flagger, is listed as not counted. It's no warning, and no fault either.
- A sign may be repeated. Every copy has to be in order, and is spaced to the first copy of the next sign. Two different signs at one station are out of order.
- A `warning_sign` is matched as sign names are, and the report spells it as the row's list does. One that isn't among its row's signs is refused with exit code 2, even in a row that no approach uses.
- `warning_ft` is measured from the first counted copy that the approach's drivers pass. If they pass none, the report has the missing sign or the lack of warning, and no line about the queue's distance. An endless queue is still reported.
- A distance equal to the table's passes.
- Ground is worked out at each whole foot, rounded down to 0.001 ft. A sight line that touches it is blocked, and the view has to be unbroken for the whole sight distance.
- A profile that's too short fails its approach. The part that it covers is still traced, and the report asks for just the stations that are missing.
- A queue holds at least one vehicle, even where the count is zero.
- When the lane is overloaded, signs and the view of the head of each queue are still checked. The endless queue reaches every junction, so each side road needs its own signs.
- If the time lost between turns is more than the longest cycle, the lane is overloaded even where every count is zero.
- If no cycle that the agency allows can clear the traffic, the report's second line ends with "OVER CAPACITY.", whether or not a cycle is planned.
- A planned cycle that's too short overloads the lane, so there's no suggestion. The second line still gives that cycle, and a third gives the shortest that would do.
- A junction at a flagger's station is inside the zone. A flagger on a side road outside the zone is refused as input, and the message names the first such road.
- For a repeated name, `up` comes first, then `down`, then the side roads in order. The message spells the name as the later approach does.
- A refusal gives the line at fault, unless it's for a rule that spans a whole file or both files. In a list, that's the line of the first station that doesn't rise, or the first speed or sign that repeats an earlier one, and the message names it.
- All the traffic of a side road outside the zone is taken to turn toward the work, and lengthens that side's queue. Its sight lines along the main road are traced from the junction on, at the main road's sight distance, and never around the corner.
- Such a road is judged by the main road's signs if its drivers pass a copy of every sign in the main road's row, the queue stops short of the junction, and it has no counted signs of its own. A sign right at the junction isn't passed. It then follows the main road's row for its `warning_ft` and `warning_sign`.
- Otherwise it needs the `side_road_outside` signs. If the main road's queue reaches the junction, the side road gets a queue of its own, which its signs and sight lines have to cover. The report measures that queue from the main road's flagger.
- A suggested sign may stand beyond the profile, since signs aren't traced. An approach fails at a pair where a new sign's station would be too large for a layout to hold.
- A new series replaces every old sign that its row names, even one that stood past the flagger. In a saved layout it comes after the signs that stay.
- An approach counts as passing at a pair even if others fail there. So when each passes somewhere, but never all at once, "No suggestion" names none of them.
- `--save` refuses a name that's taken, even by a folder or a broken link, and even if there's nothing to suggest. If the write fails, the report and the suggestion are still printed.
