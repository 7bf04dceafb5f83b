// Stretches of time in which something is stopped: the cranes by weather, or trucks by the gate.

import ./units { Time }

// It's in force at `from`, and over at `until`.
pub data Stoppage { from: Time, until: Time }

pub spec fn is_in_stoppage(stoppages: [Stoppage], time: Int) -> Bool {
  any stoppage in stoppages { stoppage.from <= time < stoppage.until }
}

// No stoppage begins or ends after `from` and before `until`.
pub spec fn is_steady(stoppages: [Stoppage], from: Int, until: Int) -> Bool {
  every stoppage in stoppages {
    not from < stoppage.from < until and not from < stoppage.until < until
  }
}

// How many of the seconds from one time to another are in no stoppage.
pub spec fn working_seconds(stoppages: [Stoppage], from: Int, until: Int) -> Int {
  decreases max(until - from, 0)

  if until <= from { return 0 }
  working_seconds(stoppages, from, until - 1)
    + if is_in_stoppage(stoppages, until - 1) { 0 } else { 1 }
}

pub proof fn steady_weather_adds_up(stoppages: [Stoppage], start: Int, now: Int, until: Int) {
  require start <= now <= until, is_steady(stoppages, now, until)
  decreases until - now

  claim working_seconds(stoppages, start, until)
    == working_seconds(stoppages, start, now)
      + if is_in_stoppage(stoppages, now) { 0 } else { until - now }
  claim if now < until {
    is_in_stoppage(stoppages, now) == is_in_stoppage(stoppages, until - 1)
  }

  if now < until { steady_weather_adds_up(stoppages, start, now, until - 1) }
}

pub fn is_stopped(stoppages: [Stoppage], time: Int) -> Bool {
  claim result == is_in_stoppage(stoppages, time)

  stoppages.any(stoppage => stoppage.from <= time < stoppage.until)
}

// The first time after `now` at which a stoppage begins or ends.
pub fn next_change(stoppages: [Stoppage], now: Int) -> Time? {
  proved require every stoppage in stoppages { stoppage.from <= stoppage.until }

  claim if result is some(time) { time > now }
  claim is_steady(stoppages, now, if result is some(time) { time } else { Int.max_value() })

  stoppages
    .filter(stoppage => stoppage.until > now)
    .map(stoppage => if stoppage.from > now { stoppage.from } else { stoppage.until })
    .min()
}
