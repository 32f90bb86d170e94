# Notes

## Open questions
- **Should a cache that expires most of its entries, but keeps a few for good, ever be a suspect?** Rule 5 suggests not, but today it's a `leak` for a while. The kept entries stretch the periods, until the others no longer live for five of them. With a 20-hour expiry, one kept entry did that from about hour 35 to 36, only because a release's age is rounded down. Two that were five hours apart did it until hour 45. Counting younger releases would mend that, but could hide a leak beside long sessions.
- **What if a site is warming with its uncertain objects, but has stopped slowing without them?** It's `uncertain`, and so a suspect, like any site that leaks only one way. Its `left` then shows the periods without them.

## Rules that must always hold
1. Memory that was allocated only at startup is never called a leak, and never makes a site one.
2. A reused address is a new object, with nothing of the old one's age, size, site or uncertainty.
3. A restart ends all of that instance's objects, and nobody else's.
4. An object whose release could have fallen in a gap is marked uncertain, and nothing is called a leak on the strength of such objects.
5. Code that leaves objects behind in period after period is a suspect. A single burst isn't, and nor is a cache that has leveled off or that releases its old objects.
6. An event that was confirmed is never lost, and one that's sent again never counts twice.
7. A site that has stopped slowing, as README.md defines it, is never called warming. One whose newer periods leave little enough for `warming`, and that hasn't stopped slowing, is no suspect.

## Other rules
- Each instance says how long its startup lasts.
- A reporting gap is a jump in an instance's event numbers. A broken connection isn't one if the instance sends the missing events afterward.
- A run's last suspects outlive a restart, in a report apart from that on live objects. A saved postmortem is never judged again.
- A cache that still fills at a steady pace is a suspect until it slows, stops or evicts. It's one again if it then stops slowing.
- The events before a refused line are saved, so the next `HELLO` shows which one was refused. An instance that skips it makes a gap.
- At a quota an allocation gets `ERR full`. It isn't quietly dropped, which would make the worst leak look as if it had stopped.
- A release of an unknown address is ignored.
- An object stays uncertain until it's released, its address is reused or its run ends.
- A silent instance is reported as of its latest event.
- An instance's last 16 replaced runs get `ERR ended`, so that a dying process can't end its successor.
- A run that was ended for silence may come back, and starts with no objects. Silence counts only while the collector is up, and starts again when it restarts.
- A `HELLO` that resumes a run may correct its `startup_ms`. That applies to all of its live objects, but earlier releases aren't counted again.
- A report on an unknown service or site gets `ERR missing`, and not an empty list.
- Every token may both send events and read reports, for any service.
