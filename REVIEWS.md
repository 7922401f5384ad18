# Reviews

## 2027-01-08, at e2d71f2
**No bug found.**

### What was tried
- 5,000 random layouts and tables, half with a planned cycle, against a model written apart from the program. Verdicts, queue lengths, printed suggestions and saved files all agreed. Each saved file passed, and was then nudged and tried again.
- 4,000 more with stations, heights and queue rules at the ends of their ranges. None panicked.
- `cycle_seconds` at each edge, and as a fraction, a huge number, text, `null` and a repeated field.
- A layout cut short at every byte, doubled, nested, swapped with the tables, piped in, reached by a link, and in other encodings. Odd names, and repeated signs, roads and survey points.
- `--save` to a taken name, a link, a broken link, a folder and a missing folder, with a write that fails partway, and from six runs at once. Nothing was replaced or left half written. A full or closed output exits with 3.
- Searches where nothing passes, on 3 to 30 miles of survey. At a step of 50 each took under 4 s. At a step of 10 they took 2 to 62 s, the slowest on ten miles surveyed at every foot.

### For the owner to decide
None of these is counted as a bug, but each could hurt a user. They use examples/tables.json.

1. **The printed suggestion never says to take the old signs down.** Do just what `ridge-road.json --suggest 50` prints, and both directions fail with signs out of order. The file from `--save` drops the old signs, and passes. Should the list name the signs to remove?
2. **"Fails at every pair" doesn't say when the planned cycle is the obstacle.** Give ridge-road.json `"cycle_seconds": 240`, and `--suggest 50` answers "Eastbound: fails at every pair." At 275 it finds a layout. Should it say that a longer cycle might help?
3. **Adding a warning can turn a pass into a fail.** In ridge-road-mended.json, move Quarry Road's junction to 5500 and remove its sign, and it passes on the main road's signs. Add ROAD WORK AHEAD at side station 600, and it fails as too far back, though its drivers still pass all of those.
4. **The surge lengthens the queues, but isn't counted against capacity.** The mended example passes at 312 s, which only just clears the counted 730 vehicles an hour. A surge that lasts several cycles would leave vehicles over at each, and outgrow the queues that were checked.
5. **Some refusals don't lead to the line at fault,** as NOTES.md says they do. A repeated station at line 103 of a profile is refused at line 2, where the profile starts, and no station is named. That's hard to find in a long survey. An unknown `warning_sign` gets no line, but its row is named.

The limits that the owner has settled still behave as README.md says:
- With Quarry Road's junction at 4751, the mended example passes with its westbound queue ending 1 ft around the corner.
- With no planned cycle it passes at 312 s, though it fails at 315 s.
- It passes with a 10 ft hump between Mill Lane's flagger and the junction.
- With no `max_ft`, it passes with its first sign ten miles back.
