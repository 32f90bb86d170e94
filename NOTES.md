# Notes

## Open questions
- Should a slow reader be cut off to keep rule 15? It's taken to cover events and `HELLO`s. One large report that's still being read can take the room as well, as README.md says.
- Rule 15 can cost more than a quarter of the objects that used to fit. It does when most of the memory goes to sites that have only a few objects each, above all if they're long and begin alike, since their postmortems could be up to three times as large. The rule is kept. Would you rather have postmortems stored more compactly?

## Rules that must always hold
1. Memory that was allocated only at startup is never called a leak. Alive or released, it never makes a site a suspect.
2. A reused address is a new object, with nothing of the old one's age, size, site or uncertainty.
3. A restart ends all of that instance's objects and nobody else's, even under the same run name if its start time is later.
4. An object whose release could have fallen in a gap is marked uncertain, and nothing is called a leak on the strength of such objects. One that an `ALIVE` lists can't have been released in an earlier gap.
5. Code that leaves objects behind in period after period is a suspect. A single burst isn't, and nor is a cache that has settled or that's cycling, as README.md defines them.
6. An event that was confirmed is never lost, one that's refused changes nothing, and one that's sent again never counts twice.
7. A site that has stopped slowing, as README.md defines it, is never called warming. One whose newer periods leave little enough for `warming`, and that hasn't stopped slowing, is no suspect, if that holds both with and without its uncertain objects.
8. A site that's cycling, both with and without its uncertain objects, is no suspect, however much its first period holds.
9. The limit on what the first period counts for never makes a site a suspect, and never changes the verdict or growth of one that has released nothing.
10. A postmortem has all of its run's suspects, and is kept whole and unedited until its age or its own service's quota removes it.
11. A `HELLO` whose start time is earlier than the current run's never ends or changes that run.
12. After a recount with no gap in it, the run has exactly the objects that were listed or allocated during it and not released or replaced since, with their true ages, and none is uncertain.
13. A recount that's unfinished, or has a gap in it, never ends an object at an address that none of its events named.
14. A move keeps its object's age, size and site, and changes no object at any other address than its two.
15. At `512M` or more, nothing that the collector has accepted takes the room needed to restart a run, or for a report of a few lines.

## Other rules
- Each instance says how long its startup lasts.
- A reporting gap is a jump in an instance's event numbers. A broken connection isn't one if the instance sends the missing events afterward.
- A postmortem's age goes by the collector's clock when its run ended, for the quota as for the 90 days. Of two that ended at the same moment, the run that began first is the older.
- A cache that still fills at a steady pace is a suspect until it slows, stops or evicts. It's one again if it then stops slowing.
- A site that's warming with its uncertain objects, but has stopped slowing and leaks without them, is `uncertain`, and so a suspect. Its `left` then shows the periods without them.
- The events before a refused line are saved, so the next `HELLO` shows which one was refused. An instance that skips it makes a gap.
- At a quota an `ALLOC` or `ALIVE` gets `ERR full`. It isn't quietly dropped, which would make the worst leak look as if it had stopped.
- A release of an unknown address is ignored.
- An object stays uncertain until it's released, an `ALLOC`, `ALIVE` or `MOVE` ends it by reusing its address, a recount ends it or its run ends. Moving it doesn't make it certain, since `from` may have been reused in the gap.
- Moving an object never counts toward `cycling`. Whatever was at `to` ends as when an `ALLOC` reuses its address, even if `from` is empty. A move to the same address changes no object.
- A `MOVE` doesn't list its object in a recount, as rule 12 requires. One that was listed stays listed at its new address, and one that a recount has ended can't be moved back to life.
- Like a `FREE`, a `MOVE` is accepted at a run's quota, and while `ALLOC` is refused for lack of memory. At the last resort every new `MOVE` and `FREE` is refused, even one that would take no room.
- An object that an `ALIVE` replaces or a `RECOUNTED` ends never counts toward `cycling`.
- `RECOUNT` and `RECOUNTED` are never refused for lack of room, and what a recount ends leaves every report and the quota at once.
- A new instance's `HELLO` is accepted while `ALLOC` is refused for lack of memory, until the last resort.
- A silent instance is reported as of its latest event.
- The names of an instance's last 16 replaced runs get `ERR ended` whatever their start time, so that a dying process can't end its successor. The current run's own name gets it only with an earlier time. Each restart counts toward the 16, even under one name. They're forgotten if its current run is ended for silence.
- A run that was ended for silence may come back, and starts with no objects. Silence counts only while the collector is up, and starts again when it restarts. An instance whose `HELLO` or events can't be saved isn't silent, but one that can't get a connection is. Nothing from a replaced or older run breaks the current one's silence.
- A `HELLO` that resumes a run may correct its `startup_ms`, unless it gives an earlier start time. Then it gets `OK` and corrects nothing, not even when the run was heard from, and the events that follow it count as usual. A correction applies to all of its live objects, but earlier releases aren't counted again.
- A report on an unknown service or site gets `ERR missing`, and not an empty list.
- Every token may both send events and read reports, for any service.
