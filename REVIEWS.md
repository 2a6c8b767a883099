# Reviews

## 2027-01-08, at de5e29b
One bug, in a rare case. Everything below was seen in the built server.

### What was tried
- Waits and gaps of about 1,500 generated routes, against a model written afresh: 11 time zones, clock changes, changeovers, changing plans, repeats and outages. All agreed.
- 2,500 days of generated driving, with reopenings, reports in one second and lost events. Laps were compared with what was driven, and clumps with their hotspots. This found the bug.
- Odd times, dates, zones, names and fields, and the dispatchers' requests from a stranger and from a bus.
- Killing the server during posts from eight buses, a removal that races a post and an outage, two servers on one folder, and journal files cut short or missing. No event was lost: the server had them all, or refused to start.
- 124 days of 40 buses at 100 stops, with a `clump_seconds` of 3600. Hotspots took 10 seconds, and each other report under 0.1.

### Bug: reopening the doors twice, each time in the second of leaving, adds a lap
The examples here and below are on 2026-12-07. The route is in UTC, has the stops union, library and gym, and is open from 08:00 to 09:00 unless other hours are given. Buses have room.

**Input.** Bus b1 posts:

| Stop | Events |
|-|-|
| union | departure 08:00:00 |
| library | arrival 08:05:00, departure 08:05:00, departure 08:07:00 |
| gym | arrival 08:12:00 |
| union | arrival 08:20:00 |

The laps rightly show one lap of 1,200 seconds, and the library's `between_buses` is null. Now b1 posts one more reopening at the library: arrival 08:07:00, departure 08:09:00.

**Right answer.** Still one lap of 1,200 seconds, with one visit to the library, and `between_buses` null. Reopening within a minute never adds a lap (rule 8), and one visit is one bus (rule 9). NOTES.md also says that a bus which arrives and leaves in one second "left and arrived again … if its next report is leaving that stop over a minute later", which fits both 08:05:00 and 08:07:00.

**What it did.** It shows two laps, both with `seconds` null, and two visits to the library. The library's `between_buses` counts the one bus twice: an average gap of 240.0, and waits of 120.0. With the reopening at 08:07:01, there's one lap.

### For the owner to decide
Each of these follows README.md or NOTES.md, but could hurt a user.

1. **One stray event can ruin a stop's typical waits.** With hours of 08:00 to 18:00, a bus leaves the gym every ten minutes on Monday, and hour 8 averages 300.0. On Tuesday, a holiday, the only event is one arrival at the union. Hour 8 now averages 17250.0. An outage can leave that day out, but a dispatcher has to notice it first.
2. **A bus that comes back from a break puts the blame on a road.** With the same hours, b1 leaves the gym at 10:00:20, and its next report is reaching the union at 15:00:30. b2 leaves the gym at 14:55:00, and reaches the union at 15:00:00. The hotspots blame the `stretch` from gym to union, from a `gap_before` of 17,680, and b1's lap takes 18,630 seconds. README.md has `first_seen` for a bus that begins its day right behind another. Split shifts would feed the hotspots in this way every day.
3. **A single clump gets a near-perfect `between_buses`.** If the only buses leave at 08:30:00, 08:30:10 and 08:30:20, the average wait and the even wait are both 5.0. At 08:15, 08:30 and 08:45 they're 450.0. The spec says that bunched buses never score as well, which holds here only between the same first and last bus. The students' average does show it, at 890.1.
4. **Riders who never get a bus are shown an ordinary wait.** A stop that no bus served, on a day with events elsewhere, has an average of 1800.0 and a longest wait of 3600. Only `unserved_seconds` says that nobody was picked up.
5. **Putting a route can hide all of its history, with no warning.** Put a route that has events again with only a new plan, which starts later and has other stops. That gets 200. Its old stops' waits then get 404, its old laps are empty, and a repeat of an accepted event gets 400. Putting the old plan back restores the reports, but the server keeps no copy of that plan. Removing the same route is refused, to keep those very events readable.
6. **A route with one event can never be removed.** It gets 409, though the ticket makes no exception. This is the open question in NOTES.md.

## 2027-01-08, at 0d5db4d
A second look at the same code, where the review above didn't go. One more bug, which is small and rare. Everything below was seen in the built server.

### What was tried
- 3,000 days of generated driving, with times to the second, the half minute or the minute, and some with lost events. Each was posted again with the buses renamed, and with the loop listed from another stop. Neither should change a clump's origin, and the second led to the bug.
- A semester of 4 million events, read by up to 100 callers at once while a bus posted. Every request was answered, and no post took over 0.3 seconds. Public reads slowed to 10 seconds, which is the missing rate limit that README.md names.
- 500 plans of 100 stops with eight full batches at once, and 500 buses in a day. Nothing took 2 seconds. With 1,000 outages of 20,000 stops each, the listing got 507, as README.md says, and the waits could still be read.
- Upgrading data that was saved before outages existed, and going back. The data folder through a link, and moved or deleted while in use. The events' table files cut short, missing or with a bit flipped. The server was right or gave an error, and was never silently wrong.
- Repeats with an `idempotency-key`, also from another caller and after a revocation. Other methods and odd paths, a day that's still running, and README.md's example as it's written.

### Bug: a clump's origin can be the place after the one where it formed
The route and the date are as in the review above, and `clump_seconds` is 120. It takes a bus that reports leaving the loop's last stop and reaching the first in one second, as a tracker with a coarse clock may.

**Input.**

| Bus | Arrives at gym | Leaves gym | Arrives at union |
|-|-|-|-|
| b1 | 08:00:00 | 08:09:30 | 08:10:30 |
| b2 | 08:05:00 | 08:10:00 | 08:10:00 |
| b3 | | 08:05:00 | 08:09:45 |

**Right answer.** The origin is the `stop` gym, where b2 met b1, and the `stretch` from gym to union, where it then met b3, is a join. NOTES.md takes a bus's reports in one second in the order of the loop, so b2 left the gym first, and a clump has "the older origin". That's what the program answers if b2 reaches the union at 08:10:01, or if the same loop is listed as gym, union, library.

**What it did.** The origin is the stretch, and the gym is a join. The hotspots put the stretch first, with 1 in `clumps_formed`, and give the gym 0.

### For the owner to decide
These go on from the list above. None breaks README.md or NOTES.md, but each could hurt a user.

7. **A route that closes at midday can't be described.** Hours of 07:00 to 10:00 and 15:00 to 18:00 on one weekday get 400. Put as 07:00 to 18:00, with a bus every ten minutes in those two periods, the break counts as a gap. Hour 10 averages 16200.0, and `between_buses` has a wait of 4254.6, where riders really average 300. The spec says that closed hours never count as gaps. The ways round it are two routes, or an outage for every day.
8. **The blame goes to the last few seconds, and not to the delay.** b1 is held at the library, so b2's gap behind it falls there from 600 seconds to 125. On the road to the gym it falls to 120. The origin is that `stretch`, and the library isn't named.
9. **A tracker that's silent for a lap invents a clump.** Two buses run 30 seconds apart all day, on a 20-minute loop. b2's reports are lost from leaving the library at 08:07:40 until reaching the gym at 08:33:50. A second clump is blamed on the `stretch` from library to gym, from a `gap_before` of 1,170, and nothing says that events are missing.
10. **A wrong event can't be put right.** Any bus may post to any route. One departure from another route's bus, at 08:40 between real ones at 08:20 and 09:00, takes the average from 1000.0 to 600.0, and stays when its key is revoked. A mistaken `"full": true` is as final: posting the correction gets 200, and changes nothing. An outage can only leave those riders out.
11. **A last bus that comes after closing looks on time.** With buses at 08:20, 08:40 and 09:15, all four waits are the same as with the last at 09:00. The longest is 1200, where a rider really waited 2100. Only `unserved_seconds` differs, and it counts riders who did get that bus.
12. **An outage of one second can hide an hour's bad service.** With buses only at 08:58, 08:59 and 09:00, the average is 1683.0. An outage from 08:57:58 to 08:57:59 makes it 29.8. README.md warns of this, but a student only has `outage_seconds` to go by.
13. **Hotspots count some clumps that a dispatcher wouldn't.** With the library closed and marked as an outage, buses that skip it and bunch are still counted, as `between` union and gym. And on a route that never closes, two buses that stay together for a week are seven `clumps_formed`, as `first_seen` at the union.
14. **Two stops' reports that cross by a second split a lap.** A bus reports reaching the gym at 08:06:00, and leaving the library at 08:06:01, as it may where stops are close. Its one lap becomes two, and neither has a time.
15. **A tracker that chatters before opening loses its bus's day.** 5,000 arrivals from a parked bus between 00:00 and 07:00 are in no report, but use up its quota. Its real departure at 08:20 then gets 409.
16. **One dispatcher can undo another's plan.** Both read a route. One adds a plan, and the other then puts a new name. Both get 200, and the plan is gone. An `if-match` header is ignored.
