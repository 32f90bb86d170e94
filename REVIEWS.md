# Reviews

## 2027-01-08, at 1ff4105

One bug was found, and it takes a collector whose memory is full.

### Tried, on the built server
- 240,000 random events of every kind, with gaps, resends on three connections at once, 58 kills and 400 restarts of an instance. `EVIDENCE`, `RECOUNTED` and the postmortems agreed with a separate model.
- The edges of the fields, odd sites, a line cut short, tokens, silence, and 10,000 connected instances at `5G`.
- A run at both quotas that had released at 120 ages from each site, at `512M` and full memory. Compactions at full memory, from `256M` to `2G`.
- A second collector on the same data, and a damaged or empty journal: each refuses to start. Data behind a link opens. A journal cut in half opens without its later events, and logs that it dropped a torn line.
- Not tried: a full disk.

### Bug: moves can use up the room for reports and restarts
**Input.** Start with `STET_MEMORY=1G`. For k from 0, send `HELLO s wk r 0`, and for i from 1 to 500,000, `ALLOC i 72*i address 64 1000 x` at address 0x7f0000000000 + 64i. Stop at the first `ERR down`, which came at k = 48. Then, in each of the 48 whole runs, move every object at uptime 36000000 to 0x7e0000000000 + 64r, with a different random r below 2^34 for each. Send `SUSPECTS s`, `EVIDENCE s x` and `HELLO s w0 r2 0`.

**Right answer.** `x` is a `leak`, as it was before the moves, and the `HELLO` gets `OK next=1` and leaves a postmortem. README.md says that "the collector keeps memory free for reports and restarts", and that `512M` is enough to judge a run. It warns that scattered addresses take more room, but not that reports and restarts then stop.

**What happened.** Every move was confirmed. From the 39th run's moves on, `SUSPECTS s` had its connection reset, with no `ERR`. After the last, so did `EVIDENCE` and the `HELLO`, with no other client connected, and again two minutes later. So the restarted instance can't report, its old run isn't ended, and there's no postmortem to read. A service with ten objects still got its report.

At `2G` the resets began with the 54th run of 106. The quickest case is `256M`, with 12 runs of 400,000 objects. Restarting the collector cleared it at `1G`, but not at `256M`, where empty recounts did. It didn't happen at `512M`, or when the new addresses were as dense as the old.

### For the owner to decide
README.md or NOTES.md names each of these, so none is counted as a bug. "The leak" is one object of 64,000 bytes an hour.

A leak is hidden:
1. **By one large, old release at its site.** Freeing 64 MB of startup memory on day 20 made the leak `cycling` until day 33. Freeing as much of uncertain memory on day 10 hid it for a week, and so did a `MOVE` from an empty address onto a certain object of that size.
2. **By a full cache at its site.** Beside a cache of 1,072 such objects, a leak of four a day was `cycling` from day 8 to day 26.
3. **By slowing.** A leak that fell to a tenth after its first day was `warming` from day 1.6 to day 7.8.
4. **By being sparse.** With one sample a day at random times, a leak was a suspect in 363 of 710 hourly reports. A weekly job's leak was `settled` for 39 days.
5. **By a move during a recount.** Five of ten leaked objects moved to where the listing had been. `RECOUNTED` ended them and said `uncertain=0`, and the site became `settled`.

A cache is called a `leak`:

6. **If its nightly flush falls in a gap,** in 140 of 230 hourly reports. It's `uncertain` in the rest.
7. **After a recount, if its releases were all lost,** and with `uncertain=0`.
8. **Until it first evicts.** One that took a week to go round was a `leak` for 7.5 days.

An instance's reports are lost:

9. **If a restart repeats its run name, even with a later `started_ms`.** After `HELLO s w 1 600000 1000` and ten events, `HELLO s w 1 600000 2000` gets `OK next=11`. The new process's first events are ignored, and the dead one's leak is still reported. Should a later start time count as a restart?
10. **If a start time was too late.** After one run gives microseconds for milliseconds, its correct successor gets `ERR ended`, until the old run is ended for silence.
11. **If there's no start time.** A late first `HELLO` from an old process ends the live run, whose `HELLO` then gets `ERR ended`.
12. **If another token names it.** Any token can end any service's run with one `HELLO`.

Also, at `512M`, three clients that didn't read a `SITES` of 40,000 long lines made a fourth's connection reset.
