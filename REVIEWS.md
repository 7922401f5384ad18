# Reviews

## 2027-01-08, at e2d71f2
**No bug found.**

### What was tried
- 5,000 random layouts and tables, half with a planned cycle, against a model written apart from the program. Verdicts, queue lengths, printed suggestions and saved files all agreed. Each saved file passed, and was then nudged and tried again.
- 4,000 more with stations, heights and queue rules at the ends of their ranges. None panicked.
- `cycle_seconds` at each edge, and as a fraction, a huge number, text, `null` and a repeated field.
- A layout cut short at every byte, doubled, nested, swapped with the tables, piped in, reached by a link, and in other encodings. Odd names, and repeated signs, roads and survey points.
- `--save` to a taken name, a link, a broken link, a folder and a missing folder, with a write that fails partway, and from six runs at once. Nothing was replaced or left half written. A full or closed output exits with 3.
- Searches where nothing passes, on 3 to 30 miles of survey. At a step of 50 each took under 4 s. At a step of 10 they took 2 to 62 s, the slowest on ten miles surveyed at every foot.

### For the owner to decide
None of these is counted as a bug, but each could hurt a user. They use examples/tables.json.

1. **The printed suggestion never says to take the old signs down.** Do just what `ridge-road.json --suggest 50` prints, and both directions fail with signs out of order. The file from `--save` drops the old signs, and passes. Should the list name the signs to remove?
2. **"Fails at every pair" doesn't say when the planned cycle is the obstacle.** Give ridge-road.json `"cycle_seconds": 240`, and `--suggest 50` answers "Eastbound: fails at every pair." At 275 it finds a layout. Should it say that a longer cycle might help?
3. **Adding a warning can turn a pass into a fail.** In ridge-road-mended.json, move Quarry Road's junction to 5500 and remove its sign, and it passes on the main road's signs. Add ROAD WORK AHEAD at side station 600, and it fails as too far back, though its drivers still pass all of those.
4. **The surge lengthens the queues, but isn't counted against capacity.** The mended example passes at 312 s, which only just clears the counted 730 vehicles an hour. A surge that lasts several cycles would leave vehicles over at each, and outgrow the queues that were checked.
5. **Some refusals don't lead to the line at fault,** as NOTES.md says they do. A repeated station at line 103 of a profile is refused at line 2, where the profile starts, and no station is named. That's hard to find in a long survey. An unknown `warning_sign` gets no line, but its row is named.

The limits that the owner has settled still behave as README.md says:
- With Quarry Road's junction at 4751, the mended example passes with its westbound queue ending 1 ft around the corner.
- With no planned cycle it passes at 312 s, though it fails at 315 s.
- It passes with a 10 ft hump between Mill Lane's flagger and the junction.
- With no `max_ft`, it passes with its first sign ten miles back.

## 2027-01-08, at df8abf4
**No bug found.** This review looked where the one above didn't, and its five points still stand.

### What was tried
- The numbers in the problem lines of 3,000 random reports, worked out again from the inputs: each crest, clear view, hidden stretch, gap and warning distance, and each pair of signs out of order. All were right. Surveying just the stations asked for always ended "Profile too short".
- The same layouts mirrored, shifted and raised, with their signs and side roads shuffled. Verdicts and distances didn't change.
- Numbers with exponents, extra decimals or quotes, and `null` or the wrong type in a field. None was rounded or misread. A sign with a look-alike name never counted.
- Both files cut short and damaged at every byte, with and without a byte-order mark and Windows line ends. Both forms were refused at the same line, and none panicked.
- Options joined, repeated, shortened and left empty. `--save` to odd and long names, to devices, and through a linked folder.
- A layout piped in 75 s late, and a long report left unread for 70 s. Both finished.
- 100 miles surveyed at every foot, saved as a suggestion and read back. 2,002 side roads, which took 1 s.
- Searches where nothing passes, on 3 to 10 miles with cycles of up to 20 minutes. They took up to 3 s at a step of 25 or 50, and 5 to 51 s at a step of 10.

### For the owner to decide
In each of these the verdict is right and the written rules are followed, but the words could mislead. They use examples/tables.json.

1. **While the main road has no signs, a side road outside the zone can be told that it needs the main road's.** In ridge-road-mended.json, remove Westbound's and Quarry Road's signs, and move Quarry Road's junction to 4800. Quarry Road then "needs ROAD WORK AHEAD, then ONE LANE ROAD AHEAD, then FLAGGER AHEAD". Set those on Quarry Road, and two aren't counted. They can't serve it from the main road either, since they take 1050 ft and it joins 1000 ft from the flagger. Only once Westbound has its signs does the report say "needs ROAD WORK AHEAD". NOTES.md's "pass a copy of each" is met because there are none to pass. Should the road be held to its own row then?
2. **A gap in the tables can be reported as a direction that "fails at every pair".** In ridge-road.json, give Eastbound a `vph` of 300, and put Quarry Road at junction 2700 and 30 mph. Copy the `side_road_outside` row for 30 mph. `--suggest 50` answers only "Eastbound: fails at every pair." Copy the `side_road_inside` row too, and it finds a layout. Should it name the missing row?
3. **Roads with one name can't be told apart,** as with both legs of a crossroads, or several called "Driveway". With two Mill Lanes inside the zone and a flagger on one, the suggestion says "Mill Lane: add a flagger at side station 0." Neither it nor the report gives the junction. Should they, or should a repeated name be refused?
4. **A suggestion can leave a warning sign behind the flagger.** In ridge-road.json, add BE PREPARED TO STOP for Eastbound at 2800. `--suggest 50` moves the flagger to 2400 and doesn't mention that sign. The saved layout keeps it, 400 ft inside the zone, and passes with it listed as not counted. Should the suggestion point out a sign that the flagger has moved past?
