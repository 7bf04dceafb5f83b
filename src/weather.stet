// When the site can't work.

import ./units { Time }

// Lightning or high wind stops all work at `from`, and work resumes at `until`.
pub data Stoppage { from: Time, until: Time }

pub fn is_stopped(weather: [Stoppage], time: Int) -> Bool {
  weather.any(stoppage => stoppage.from <= time < stoppage.until)
}

// The first time after `now` at which a stoppage begins or ends.
pub fn next_change(weather: [Stoppage], now: Int) -> Time? {
  weather
    .filter(stoppage => stoppage.until > now)
    .map(stoppage => if stoppage.from > now { stoppage.from } else { stoppage.until })
    .min()
}
