# Notes

## Open questions
- Should a `HELLO` with the current run's name and an earlier start time break that run's silence while the disk is failing? It does today, as any `HELLO` that can't be saved does unless it would get `ERR ended`. On a good disk it doesn't.

## Rules that must always hold
1. Memory that was allocated only at startup is never called a leak. Alive or released, it never makes a site a suspect.
2. A reused address is a new object, with nothing of the old one's age, size, site or uncertainty.
3. A restart ends all of that instance's objects and nobody else's, even under the same run name if its start time is later. A `HELLO` whose start time is earlier than the current run's never ends or changes that run.
4. An object whose release could have fallen in a gap is marked uncertain, and nothing is called a leak on the strength of such objects. One that an `ALIVE` lists can't have been released in an earlier gap.
5. Code that leaves objects behind in period after period is a suspect, and a single burst isn't. Nor is a site that's settled, warming or cycling, as README.md defines them, both with and without its uncertain objects. A site that has stopped slowing is never warming, and one that has released nothing is never cycling. However much its first period holds, a cycling site is no suspect.
6. An event that was confirmed is never lost, one that's refused changes nothing, and one that's sent again never counts twice.
7. A postmortem has all of its run's suspects, and is kept whole and unedited until its age or its own service's quota removes it.
8. After a recount with no gap in it, the run has exactly the objects that were listed or allocated during it and not released or replaced since, with their true ages, and none is uncertain. A recount that's unfinished, or has a gap in it, never ends an object at an address that none of its events named.
9. A move keeps its object's age, size and site, and changes no object at any other address than its two.
10. At `512M` or more, no event or `HELLO` that the collector has accepted takes the room needed to restart a run, or for a report of a few lines. That holds even where it means that fewer objects fit.

## Other rules
- The events before a refused line are saved, so the next `HELLO` shows which one was refused. An instance that skips it makes a gap.
- At a quota an `ALLOC` or `ALIVE` gets `ERR full`. It isn't quietly dropped, which would make the worst leak look as if it had stopped.
- A release of an unknown address is ignored. An object that a recount has ended is unknown, so it can't be released, or moved back to life.
- At the last resort, even a `MOVE` or `FREE` that would take no room is refused.
- A `HELLO` that resumes a run may correct its `startup_ms`. A correction applies to all of its live objects, but earlier releases aren't counted again. If the `HELLO` gives an earlier start time, it corrects nothing, not even when the run was heard from, and the events that follow it count as usual.
- Each restart counts toward an instance's last 16 replaced runs, even under one name. Their names are forgotten if its current run is ended for silence.
- A run that was ended for silence may come back, and starts with no objects. Silence counts only while the collector is up, and starts again when it restarts. An instance whose `HELLO` or events can't be saved isn't silent, but one that can't get a connection is. Nothing from a replaced or older run breaks the current one's silence.
- If a site leaks only without its uncertain objects, its `left` shows the periods without them.
- A postmortem's age goes by the collector's clock when its run ended, for the quota as for the 90 days. Of two that ended at the same moment, the run that began first is the older.
- A report on an unknown service or site gets `ERR missing`, and not an empty list.
- Every token may both send events and read reports, for any service.
