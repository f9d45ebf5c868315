import ./angle { degree }
import ./optics { Lens }

fn shots_in(width: Int, height: Int, exposures: Int) -> Size? {
  framing = Framing { lens: Lens { width: width * degree, height: height * degree }, overlap: 0 }
  bracket = List.filled_by(exposures, i => Exposure { label: "{i + 1}", time: (i + 1) * 1ms })
  (try make(framing, bracket)).shot_count()
}

test "a plan may have 20,000 shots and no more" {
  expect shots_in(13, 20, 100) == 20_000
  expect shots_in(13, 20, 101) is none

  // Six directions don't divide the limit.
  expect shots_in(100, 120, 3333) == 19_998
  expect shots_in(100, 120, 3334) is none
}
