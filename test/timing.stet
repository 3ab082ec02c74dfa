// The check that the timing scripts share. This file has no main, so it isn't a script itself.

pub data TooSlow { time: Duration, baseline: Duration, most_times: Int }

TooSlow is Shown {
  fn text(self) -> Text {
    "it took {@time}, which is over {@most_times} times {@baseline}"
  }
}

pub fn check_time(time: Duration, baseline: Duration, most_times: Int) fails TooSlow {
  if time > baseline * most_times { fail TooSlow { time, baseline, most_times } }
}
