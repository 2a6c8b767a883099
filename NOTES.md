# Notes

## Open questions
- **Does a wait end when the bus arrives, or when it leaves?** Here it ends when a bus with room leaves. A bus that pulls in and goes off duty helps nobody, and one that arrives full may leave with room. So a departure that's never posted makes a gap look longer than it was.
- **What about someone who turns up after the last bus with room?** Their wait is counted up to closing time, and that time is also shown as unserved. Leaving them out would let a route improve its score by dropping its last buses.
- **Is a day with no events a day with no buses?** It could be a holiday, or the trackers could be down. It's left out of typical waits, and counted beside them.

## Rules that must always hold
1. Bunched buses never score as well as the same buses evenly spaced.
2. A full bus doesn't end my wait.
3. Hours outside the service day never count as gaps, and every second inside it counts once.
4. The wait shown for an hour is the one I'd have by turning up at a random moment in that hour.
5. A clump is only blamed on a stop or a stretch that its buses entered apart and left together.
6. An event that was accepted is never lost, and posting it late or twice changes nothing.
7. Only a bus can post its events, and only dispatchers can change routes, issue keys or follow buses.
