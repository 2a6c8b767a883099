# Reviews

## 2027-01-08, at de5e29b
One bug, in a rare case. Everything below was seen in the built server.

### What was tried
- Waits and gaps of about 1,500 generated routes, against a model written afresh: 11 time zones, clock changes, changeovers, changing plans, repeats and outages. All agreed.
- 2,500 days of generated driving, with reopenings, reports in one second and lost events. Laps were compared with what was driven, and clumps with their hotspots. This found the bug.
- Odd times, dates, zones, names and fields, and the dispatchers' requests from a stranger and from a bus.
- Killing the server during posts from eight buses, a removal that races a post and an outage, two servers on one folder, and journal files cut short or missing. No event was lost: the server had them all, or refused to start.
- 124 days of 40 buses at 100 stops, with a `clump_seconds` of 3600. Hotspots took 10 seconds, and each other report under 0.1.

### Bug: reopening the doors twice, each time in the second of leaving, adds a lap
The examples here and below are on 2026-12-07. The route is in UTC, has the stops union, library and gym, and is open from 08:00 to 09:00 unless other hours are given. Buses have room.

**Input.** Bus b1 posts:

| Stop | Events |
|-|-|
| union | departure 08:00:00 |
| library | arrival 08:05:00, departure 08:05:00, departure 08:07:00 |
| gym | arrival 08:12:00 |
| union | arrival 08:20:00 |

The laps rightly show one lap of 1,200 seconds, and the library's `between_buses` is null. Now b1 posts one more reopening at the library: arrival 08:07:00, departure 08:09:00.

**Right answer.** Still one lap of 1,200 seconds, with one visit to the library, and `between_buses` null. Reopening within a minute never adds a lap (rule 8), and one visit is one bus (rule 9). NOTES.md also says that a bus which arrives and leaves in one second "left and arrived again … if its next report is leaving that stop over a minute later", which fits both 08:05:00 and 08:07:00.

**What it did.** It shows two laps, both with `seconds` null, and two visits to the library. The library's `between_buses` counts the one bus twice: an average gap of 240.0, and waits of 120.0. With the reopening at 08:07:01, there's one lap.

### For the owner to decide
Each of these follows README.md or NOTES.md, but could hurt a user.

1. **One stray event can ruin a stop's typical waits.** With hours of 08:00 to 18:00, a bus leaves the gym every ten minutes on Monday, and hour 8 averages 300.0. On Tuesday, a holiday, the only event is one arrival at the union. Hour 8 now averages 17250.0. An outage can leave that day out, but a dispatcher has to notice it first.
2. **A bus that comes back from a break puts the blame on a road.** With the same hours, b1 leaves the gym at 10:00:20, and its next report is reaching the union at 15:00:30. b2 leaves the gym at 14:55:00, and reaches the union at 15:00:00. The hotspots blame the `stretch` from gym to union, from a `gap_before` of 17,680, and b1's lap takes 18,630 seconds. README.md has `first_seen` for a bus that begins its day right behind another. Split shifts would feed the hotspots in this way every day.
3. **A single clump gets a near-perfect `between_buses`.** If the only buses leave at 08:30:00, 08:30:10 and 08:30:20, the average wait and the even wait are both 5.0. At 08:15, 08:30 and 08:45 they're 450.0. The spec says that bunched buses never score as well, which holds here only between the same first and last bus. The students' average does show it, at 890.1.
4. **Riders who never get a bus are shown an ordinary wait.** A stop that no bus served, on a day with events elsewhere, has an average of 1800.0 and a longest wait of 3600. Only `unserved_seconds` says that nobody was picked up.
5. **Putting a route can hide all of its history, with no warning.** Put a route that has events again with only a new plan, which starts later and has other stops. That gets 200. Its old stops' waits then get 404, its old laps are empty, and a repeat of an accepted event gets 400. Putting the old plan back restores the reports, but the server keeps no copy of that plan. Removing the same route is refused, to keep those very events readable.
6. **A route with one event can never be removed.** It gets 409, though the ticket makes no exception. This is the open question in NOTES.md.
