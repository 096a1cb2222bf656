fn track_of(take bands: List<Band>) -> Track { Track { slice_count: 3, bands } }

const short = Band { first: 0, width: 1, least: 0, most: 2, stretch: 1 }
const long = Band { first: 2, width: 1, least: 1, most: 4, stretch: 0 }

test "a length is built with as few repeats of the first stretch as it can be" {
  run = run_of(track_of([short, long]), 0, 3) else panic("this is a run")
  expect (run.least, run.most) == (2, 7)
  expect [2, 4, 5, 7].map(length => unpacked(run.repeats_for(length), 2))
    == [[1, 0], [1, 2], [2, 2], [4, 2]]
}

test "wide stretches and very long ones make no run" {
  band = each(Band { ..short, width: 2 }, Band { ..short, most: max_length - 1 })
  expect run_of(track_of([band]), 0, 3) is none
}
