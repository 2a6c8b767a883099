# Notes

## Open questions
None.

## Rules that must always hold
1. Bunched buses never score as well as the same buses evenly spaced, though very slight bunching may tie in students' rounded averages. With outages, this is about the gaps that remain.
2. A full bus doesn't end my wait, on either side of a changeover.
3. Time when the route is closed never counts as a gap or as waiting, and every second of service counts once, as measured or as outage.
4. The wait shown for an hour is the one I'd have by turning up at a random moment in that hour, even if my bus comes after a changeover, unless an outage catches my wait.
5. A day when no bus left a stop never counts in typical waits.
6. An outage only leaves riders out: exactly those whose wait it catches. It changes nobody else's wait, and removing it gives the very answers I'd have had if I'd never marked it.
7. Reopening the doors within a minute never adds a lap, and one visit is one bus in `between_buses`, however often its doors open. README.md gives the limit for reports that can be read either way.
8. A clump is only blamed on a stop or a stretch that its buses entered apart and left together.
9. No clump is blamed on a place, and no lap is timed, across a break.
10. An event that was accepted is never lost, and posting it late or twice changes nothing. It outlasts its bus's key, its route is never removed, and no put takes its stop away or leaves it before the first plan.
11. Removing a route changes no answer about any other route.
12. Only a bus can post its events. Only dispatchers can change or remove routes and outages, read an outage's id or reason, issue keys or follow buses.

## Other rules
Waits
- A wait ends when a bus with room leaves, and not when it arrives. So a departure that's never posted makes a gap look longer than it was.
- A departure in a day's opening or closing second is enough to have it measured, unless the next date's service opens in that same second.
- In rule 1, the buses are spaced evenly between the same first and last departures, less any gaps that are caught. A single hour may still gain from buses that bunch into it.
- The time from opening to a stop's first bus is a gap. While a day is running, its last gap ends at the present, and counts as unserved.
- Average waits are rounded up to a tenth of a second, and the even wait is rounded down.
- Hours after midnight belong to the date and weekday when the service opened. A late night ends early if the next day opens.
- An opening or closing time that the clock shows twice means the first. One that it skips means the moment of the jump.
- A pause in service that the clock jumps over takes no time, so it's a changeover.
- A stop that no bus served is one gap from opening to closing. Typical waits only count it if a bus left another stop that day.

Events
- Times are kept to the whole second, and replies give them in UTC.
- Two events are the same if their route, stop, bus, kind and second are. If either says that the bus was full, it was.
- An event is refused if it's over five minutes in the future, before the route's first plan, or at a stop that no plan has.
- No report uses an event that's outside the service day, or at a stop that isn't in that day's plan, unless the plan is corrected. So a lap is cut off at closing.
- An event in the second that one day closes and the next opens is in the gaps, laps and clumps of both.
- An event that's already before the first plan, or at a stop that no plan has, holds up no put. It counts again once a put has mended both.

Laps and clumps
- A route is a loop that has each stop once. A stop that's served in both directions needs two ids.
- A new lap begins when a bus visits a stop that's no further along the loop than its last one.
- A bus that reports arriving is on that visit until it next leaves or reports another stop, however long that takes.
- A visit keeps its first arrival and its last departure. If it begins with a departure, its arrival is null, even if the bus arrives again.
- Stops that a bus reports in the same second are taken in the order of the loop. That starts from a visit that may not have ended, or else from the stop after its last one, and for its first reports of the day, from the first stop.
- If a bus arrives at a stop and leaves it in the same second, it arrived first. But it left and arrived again if it was already standing there, or if that's the second's last stop and its next report is leaving there over a minute later. That report may come with an arrival too, as README.md says under Visits.
- A lap's time runs from leaving the first stop of that day's plan to arriving there again, and is null unless both were reported.
- Breaks go by the events that a day's reports use, so a report on another route, or at a stop that isn't in the plan, doesn't shorten one. A reopening does.
- Full buses count in clumps. Buses on different routes are never a clump, and don't end each other's gaps.
- Buses stay one clump until they're over twice `clump_seconds` apart, go a lap without being seen together, or one takes a break.
- If a bus arrives again after its visit's last departure, clumps treat that visit's departure as missing.
- A sighting lists a bus each time that it goes by, but the bus can only join the first time. After that, it's only followed back with the buses that went by since it last did.
- Clumps that merge are one clump, with the older origin. The other's origin is among its joins.
- Origins, joins and sightings that share a second are in the order of the road, along the shortest part of the loop that holds them and what their buses drove in that second. Of two parts that are as short, it's the one whose first stop has the lower id. So it doesn't depend on which stop is listed first.

Outages
- An outage's times are cut to the whole second before `end` is compared with `start`. They may be before the route's first plan.
- Its stops are checked when it's put, and shown in the order given. It keeps a stop that the route later loses.
- Each outage catches by itself. So a span of no length, such as the gap between two buses that leave together, is caught strictly inside one, and not where two only touch.
- A rider who gets no bus is only caught by an outage that starts before their wait is cut off, as at closing or the present.
- A departure in an outage keeps its day out of `days_without_events`. So a wait runs on through a changeover even into a day that's all in an outage.
- A `between` place is only caught at its `from` and its `to`, and not at the stops between them. Its buses entered it where `gap_before` was measured, whether that's arriving at `from` or leaving it.

Limits
- A route holds 1,000 outages. One more gets 409, though one can still be replaced.
- A route has up to 500 plans, each of 2 to 100 stops, and with a `clump_seconds` of 1 to 3,600. A request's body is at most 1 MiB.
- For each date in UTC, a route takes 5,000 events from one bus, and 50,000 in all. More get 409.
- A period is at most 124 days.
