const series: List<Spacing> = [
  Spacing { sign: "WORK", min_ft: 300, max_ft: 900 },
  Spacing { sign: "ONE LANE", min_ft: 200, max_ft: none },
  Spacing { sign: "FLAGGER", min_ft: 100, max_ft: 150 },
]

fn work(feet: Int) -> Placed { Placed { rank: 0, feet } }
fn one_lane(feet: Int) -> Placed { Placed { rank: 1, feet } }
fn flagger(feet: Int) -> Placed { Placed { rank: 2, feet } }

test "spacing is exact to the foot" {
  expect faults([work(600), one_lane(300), flagger(100)], series).is_empty()
  expect faults([flagger(150), work(5900), one_lane(5000)], series).is_empty()
  expect faults([work(599), one_lane(300), flagger(99)], series)
    == [:too_close(work(599), 299, 300), :too_close(flagger(99), 99, 100)]
  expect faults([work(1301), one_lane(400), flagger(151)], series)
    == [:too_far(work(1301), 901, 900), :too_far(flagger(151), 151, 150)]
}

test "signs that are swapped, or side by side, are out of order" {
  feet = each(300, 600)
  expect faults([one_lane(600), work(feet), flagger(100)], series)
    == [:out_of_order(work(feet), one_lane(600))]
}

test "a missing sign doesn't hide the order of the others" {
  expect faults([work(600), flagger(100)], series) == [:missing(1)]
  expect faults([work(50), flagger(100)], series)
    == [:missing(1), :out_of_order(work(50), flagger(100))]
}

test "a sign may be repeated, and each copy is held to the table" {
  signs: List<Placed> = [work(600), one_lane(300), flagger(100)]
  expect faults(signs + [work(each(600, 1200))], series).is_empty()
  expect faults(signs + [work(1201)], series) == [:too_far(work(1201), 901, 900)]
  expect faults(signs + [one_lane(301)], series) == [:too_close(work(600), 299, 300)]
}

test "only a sign of the series that stands before the flagger counts" {
  ruler = Ruler { end: 1000, heading: :down }
  expect place(Sign { at: 1300, sign: " one lane" }, ruler, series) == one_lane(300)
  expect place(Sign { at: 1300, sign: "END WORK" }, ruler, series) is none
  expect place(Sign { at: each(700, 1000), sign: "WORK" }, ruler, series) is none
}
