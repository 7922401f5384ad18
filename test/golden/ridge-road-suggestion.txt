Suggestion: a zone from station 2400 to 3800, with a cycle of 275 s.
Eastbound: move the flagger back 600 ft, to station 2400.
Eastbound: take down ROAD WORK AHEAD at station 1950.
Eastbound: take down ONE LANE ROAD AHEAD at station 2300.
Eastbound: take down FLAGGER AHEAD at station 2650.
Eastbound: set ROAD WORK AHEAD at station 815.
Eastbound: set ONE LANE ROAD AHEAD at station 1700.
Eastbound: set FLAGGER AHEAD at station 2050.
Westbound: take down ONE LANE ROAD AHEAD at station 5100.
Westbound: take down ROAD WORK AHEAD at station 4650.
Westbound: take down FLAGGER AHEAD at station 4200.
Westbound: set ROAD WORK AHEAD at station 5010.
Westbound: set ONE LANE ROAD AHEAD at station 4500.
Westbound: set FLAGGER AHEAD at station 4150.
Mill Lane: add a flagger at side station 0.
Mill Lane: set ROAD WORK AHEAD at side station 230.
Mill Lane: set FLAGGER AHEAD at side station 100.
