At 08:12:00
  TC1 hook at (-55.0, -5.0), 21.0 m up, unrigging the rebar, sectors held: 0
  TC2 hook at (0.0, 0.0), 6.5 m up, rigging the wall panel, sectors held: 2
  TC3 hook at (0.0, 37.0), 58.0 m up, parked
Lifts
  TC1 rebar         done at 08:13:47
  TC1 formwork      done at 08:39:53
  TC2 wall panel    done at 08:22:09
  TC3 bathroom pod  done at 08:31:34
  TC2 staircase     refused: too heavy at 36000 mm
  TC2 scaffold      refused: would pass over the MRT viaduct
  TC3 ducts         done at 09:19:13
  TC1 generator     done at 09:43:12
  TC2 generator     done at 09:59:57
Waits
  08:02:00 to 08:08:05 TC2 waited for TC1
  08:05:00 to 08:08:05 TC3 waited for TC1
  08:05:00 to 08:08:05 TC3 queued behind TC2
  08:08:05 to 08:16:39 TC3 waited for TC2
  08:14:59 to 08:16:39 TC1 waited for TC2
  08:14:59 to 08:16:39 TC1 queued behind TC3
  08:16:39 to 08:25:54 TC1 waited for TC3
  08:32:49 to 08:34:23 TC3 waited for TC1
  08:40:00 to 09:10:00 TC1 paused for weather
  08:40:00 to 09:10:00 TC3 paused for weather
  09:43:12 to 09:45:28 TC2 waited for TC1
Trucks
  arrived 08:00:00, waited 32.3 min, loads refused: 0
  arrived 08:02:00, waited 12.6 min, loads refused: 0
  arrived 08:05:00, waited 18.6 min, loads refused: 0
  arrived 08:30:00, waited 41.3 min, loads refused: 2
With one berth, at 08:27:00
  berth: truck 1
  lane: truck 1
  queuing: truck 2
Visits
  truck 0 berthed 08:01:30, emptied 08:22:52, left 08:26:00, waited 26.0 min
  truck 1 berthed 08:27:30, emptied 08:34:02, left 08:35:02, waited 33.0 min
  truck 2 berthed 08:36:32, emptied 09:13:26, left 09:14:26, waited 69.4 min
  truck 3 berthed 09:15:56, emptied 09:29:39, left 09:30:39, waited 60.6 min
Delays
  08:02:00 to 08:20:00 truck 1: truck 0 held its berth
  08:05:00 to 08:20:00 truck 2: truck 0 held its berth
  08:20:00 to 08:25:00 truck 1: the gate was shut
  08:20:00 to 08:25:00 truck 2: the gate was shut
  08:22:52 to 08:25:00 truck 0: the gate was shut
  08:25:00 to 08:26:00 truck 1: truck 0 held its berth
  08:25:00 to 08:26:00 truck 2: truck 0 held its berth
  08:26:00 to 08:35:02 truck 2: truck 1 held its berth
  08:30:00 to 08:35:02 truck 3: truck 1 held its berth
  08:35:02 to 09:14:26 truck 3: truck 2 held its berth
