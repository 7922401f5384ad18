# Notes

## Open questions about the spec
- **Which sign must a queue stay inside?** We take the first warning that a driver passes, which has to be the table's `warning_ft` before the back of the queue. So a queue may cover the later signs and still pass.
- **How are queues estimated?** The spec gives no method. We take steady arrivals over the shortest cycle that clears them, times the agency's allowance for bunching. An engineer should confirm that.
- **Does every side road inside the work zone need a flagger?** We say yes, even a driveway, since its drivers can't tell which way the lane is running.

## Rules that must always hold
1. If more traffic arrives than alternating traffic can clear, the layout never passes.
2. Every approach is checked separately, side roads included, and one bad approach fails the layout.
3. An approach passes only if its drivers meet every sign that the tables ask for, in order, and spaced to the foot as the tables say.
4. Distances come from the supplied tables alone. A speed that they don't list is never guessed at.
5. No queue ends beyond the signs, or so near the first one that drivers have too little warning.
6. No hill hides the flagger, or the back of the queue at any length that it grows through, from a driver who needs to stop. Road that wasn't surveyed is never taken to be clear.
