// When the site can't work.

import ./units { Time }

// Lightning or high wind stops the cranes at `from`, and they resume at `until`. The gate's
// closures are written in the same way.
pub data Stoppage { from: Time, until: Time }

pub spec fn is_in_stoppage(weather: [Stoppage], time: Int) -> Bool {
  any stoppage in weather { stoppage.from <= time < stoppage.until }
}

// No stoppage begins or ends after `from` and before `until`.
pub spec fn is_steady(weather: [Stoppage], from: Int, until: Int) -> Bool {
  every stoppage in weather {
    not from < stoppage.from < until and not from < stoppage.until < until
  }
}

// How many of the seconds from one time to another are in no stoppage.
pub spec fn working_seconds(weather: [Stoppage], from: Int, until: Int) -> Int {
  decreases max(until - from, 0)

  if until <= from { return 0 }
  working_seconds(weather, from, until - 1) + if is_in_stoppage(weather, until - 1) { 0 } else { 1 }
}

pub proof fn steady_weather_adds_up(weather: [Stoppage], start: Int, now: Int, until: Int) {
  require start <= now <= until, is_steady(weather, now, until)
  decreases until - now

  claim working_seconds(weather, start, until)
    == working_seconds(weather, start, now)
      + if is_in_stoppage(weather, now) { 0 } else { until - now }

  if now < until { steady_weather_adds_up(weather, start, now, until - 1) }
}

pub fn is_stopped(weather: [Stoppage], time: Int) -> Bool {
  claim result == is_in_stoppage(weather, time)

  weather.any(stoppage => stoppage.from <= time < stoppage.until)
}

// The first time after `now` at which a stoppage begins or ends.
pub fn next_change(weather: [Stoppage], now: Int) -> Time? {
  proved require every stoppage in weather { stoppage.from <= stoppage.until }

  claim if result is some(time) { time > now }
  claim is_steady(weather, now, if result is some(time) { time } else { Int.max_value() })

  weather
    .filter(stoppage => stoppage.until > now)
    .map(stoppage => if stoppage.from > now { stoppage.from } else { stoppage.until })
    .min()
}
