# Reviews

## 2027-01-08, at 1ff4105

One bug was found, and it takes a collector whose memory is full.

### Tried, on the built server
- 240,000 random events of every kind, with gaps, resends on three connections at once, 58 kills and 400 restarts of an instance. `EVIDENCE`, `RECOUNTED` and the postmortems agreed with a separate model.
- The edges of the fields, odd sites, a line cut short, tokens, silence, and 10,000 connected instances at `5G`.
- A run at both quotas that had released at 120 ages from each site, at `512M` and full memory. Compactions at full memory, from `256M` to `2G`.
- A second collector on the same data, and a damaged or empty journal: each refuses to start. Data behind a link opens. A journal cut in half opens without its later events, and logs that it dropped a torn line.
- Not tried: a full disk.

### Bug: moves can use up the room for reports and restarts
**Input.** Start with `STET_MEMORY=1G`. For k from 0, send `HELLO s wk r 0`, and for i from 1 to 500,000, `ALLOC i 72*i address 64 1000 x` at address 0x7f0000000000 + 64i. Stop at the first `ERR down`, which came at k = 48. Then, in each of the 48 whole runs, move every object at uptime 36000000 to 0x7e0000000000 + 64r, with a different random r below 2^34 for each. Send `SUSPECTS s`, `EVIDENCE s x` and `HELLO s w0 r2 0`.

**Right answer.** `x` is a `leak`, as it was before the moves, and the `HELLO` gets `OK next=1` and leaves a postmortem. README.md says that "the collector keeps memory free for reports and restarts", and that `512M` is enough to judge a run. It warns that scattered addresses take more room, but not that reports and restarts then stop.

**What happened.** Every move was confirmed. From the 39th run's moves on, `SUSPECTS s` had its connection reset, with no `ERR`. After the last, so did `EVIDENCE` and the `HELLO`, with no other client connected, and again two minutes later. So the restarted instance can't report, its old run isn't ended, and there's no postmortem to read. A service with ten objects still got its report.

At `2G` the resets began with the 54th run of 106. The quickest case is `256M`, with 12 runs of 400,000 objects. Restarting the collector cleared it at `1G`, but not at `256M`, where empty recounts did. It didn't happen at `512M`, or when the new addresses were as dense as the old.

### For the owner to decide
README.md or NOTES.md names each of these, so none is counted as a bug. "The leak" is one object of 64,000 bytes an hour.

A leak is hidden:
1. **By one large, old release at its site.** Freeing 64 MB of startup memory on day 20 made the leak `cycling` until day 33. Freeing as much of uncertain memory on day 10 hid it for a week, and so did a `MOVE` from an empty address onto a certain object of that size.
2. **By a full cache at its site.** Beside a cache of 1,072 such objects, a leak of four a day was `cycling` from day 8 to day 26.
3. **By slowing.** A leak that fell to a tenth after its first day was `warming` from day 1.6 to day 7.8.
4. **By being sparse.** With one sample a day at random times, a leak was a suspect in 363 of 710 hourly reports. A weekly job's leak was `settled` for 39 days.
5. **By a move during a recount.** Five of ten leaked objects moved to where the listing had been. `RECOUNTED` ended them and said `uncertain=0`, and the site became `settled`.

A cache is called a `leak`:

6. **If its nightly flush falls in a gap,** in 140 of 230 hourly reports. It's `uncertain` in the rest.
7. **After a recount, if its releases were all lost,** and with `uncertain=0`.
8. **Until it first evicts.** One that took a week to go round was a `leak` for 7.5 days.

An instance's reports are lost:

9. **If a restart repeats its run name, even with a later `started_ms`.** After `HELLO s w 1 600000 1000` and ten events, `HELLO s w 1 600000 2000` gets `OK next=11`. The new process's first events are ignored, and the dead one's leak is still reported. Should a later start time count as a restart?
10. **If a start time was too late.** After one run gives microseconds for milliseconds, its correct successor gets `ERR ended`, until the old run is ended for silence.
11. **If there's no start time.** A late first `HELLO` from an old process ends the live run, whose `HELLO` then gets `ERR ended`.
12. **If another token names it.** Any token can end any service's run with one `HELLO`.

Also, at `512M`, three clients that didn't read a `SITES` of 40,000 long lines made a fourth's connection reset.

## 2027-01-08, a second review, at ab06995

Three bugs were found, all about memory. The first happens while the collector is nearly empty. No report disagreed with README.md's definitions, and no confirmed event was lost.

### Tried, on the built server
This looked where the review above didn't.
- Data saved by the builds at 390a743 and 1ee60c1, after a kill. It gave the same reports, took a move and a recount, and its 27,000 lines of postmortems were cut to the newest 18,000.
- Writes that fail, by a limit on the journal's size. Events got `ERR down`, reports went on, instances that kept trying weren't ended, and what was confirmed outlasted a kill. A disk that's really full is still untried.
- 10,000 instances with 300 leaking sites each: `SUSPECTS` took 4 s, and restarting them all took 15 s. 900 instances sending a backlog at once at `512M`, 16 reports at once at full memory, and reports during 116,000 events a second.
- Releases, restarts and silences at full memory, and whether the room comes back.
- Clients that close their sending side, CRLF, odd addresses, the edges of the flags, and sites that look like commands or HTTP. Only a first line such as `EVIDENCE shop HTTP/1.1` is dropped, which is the server library's doing.
- Growth and ranking, against workloads whose true growth is known.

### Bug 1: `SUSPECTS` fails when a service's instances have many different sites
**Input.** Start with `STET_MEMORY=512M`. Send TICKET.md's "ten" after `HELLO s leaky r 0`. For k from 1 to 120, send `HELLO s wk r 0`, then for i from 1 to 10,000 `ALLOC i 3600000 address 64 1000 site` at address i, and then `TICK 10001 36000000`. The site is the hex of 0x550000000000 + 2^24 k + 16i, as when sites are code addresses, which differ in each process. Send `SUSPECTS s`.

**Right answer.** `OK 1`, and `verdict=leak growth_per_day=1536000 instances=1/1 live=640000 uncertain=0 site=x`. That's what it gives if the 120 share their sites. Every run is within its quotas, every event was confirmed, and the data takes about 50 MB, a tenth of the limit. README.md warns only of slow readers of large reports, and this one has one line and one reader.

**What happened.** The connection was reset, with no `ERR`, on every try and after restarting the collector. So was that of `SITES s`. `EVIDENCE s x` worked, but only helps someone who already knows the site. With 110 instances `SUSPECTS` was answered. It also failed at `2G` with 500 such instances, and at `1G` with 240 that each had 2,000 sites of 300 bytes.

### Bug 2: releases can use up the room for reports and restarts
This has the symptoms of the earlier review's bug, with no `MOVE`.

**Input.** Start with `STET_MEMORY=1G`. After `HELLO big w r 0`, send `ALLOC i 72*i address 64 1000 x` for i from 1 to 500,000, at address 0x7f0000000000 + 64i. For k from 0, send `HELLO s wk r 0` and 500,000 objects at the same addresses, with site `s` followed by i mod 10,000, at uptime 360000000 × (1 − 0.0005^(i/500000)). Stop at the first `ERR down`, which came at k = 42. Then `FREE` every object of the 42 whole runs at uptime 360000000. Send `SUSPECTS big` and `HELLO big w r2 0`.

**Right answer.** `x` is a `leak`, as it was before the releases, and the `HELLO` gets `OK next=1`. README.md says that "the collector keeps memory free for reports and restarts", and doesn't say that a release takes room.

**What happened.** Every release was confirmed, and the process grew from 594 MB to 766 MB. From the 34th run's releases on, `SUSPECTS big` had its connection reset. After the last, so did the `HELLO`, and `HELLO s w0 r2 0`. `SUSPECTS big` still failed after restarting the collector, though 21 million of its 22 million objects were gone.

At `512M` the report went on working. But once the 17 whole runs had released everything and sent empty recounts, a new `ALLOC` still got `ERR down` two minutes later.

### Bug 3: postmortems can use up the room for restarts, and for new runs
It takes thousands of suspects in each run, so it's the least likely.

**Input.** Start with `STET_MEMORY=512M`. Give each of a series of services one run, with 2,000 sites of 1,000 bytes that each leave an object an hour for ten hours. Stop at the first `ERR down`, which came after 87 whole runs. Restart the 87, one after another.

**Right answer.** Each `HELLO` gets `OK next=1`, since memory is kept free for restarts, and "runs that end give the room back".

**What happened.** 55 did, and 32 had their connections reset. The room came back within 90 seconds.

It doesn't always come back. At `512M`, 21 services each restarted one such run of 10,000 sites. With only a few live objects left in the whole collector, a new run of 10,000 objects at 1,000 such sites got `ERR down`, even after a restart of the collector and a sweep. Postmortems are kept for 90 days, and no command removes one.

### For the owner to decide
Each of these follows from README.md or NOTES.md, so none is counted as a bug. The numbers go on from the list above.

13. **Growth can be 50 times too high, and put the wrong site first.** A site makes 2,400 sessions a day, of 64,000 bytes each, frees them after a day, and leaks one in 200. That's 768,000 bytes a day. On day 4.5 it was a `leak` with `growth_per_day=39699261`, and through day 7.5 it ranked above a site that really leaked 7,680,000. Its live sessions count as growth until about day 9.
14. **A run can run out of memory and leave no postmortem,** since `young` sites aren't kept. One site took 2 GB in eight hours, and after the restart `POSTMORTEM` was `OK 0`.
15. **A buffer that keeps growing is never a suspect,** since each new size is a `FREE` and an `ALLOC`. One that grew hourly to 1 GB in three weeks was `young` in all 505 reports. One that doubled was never a suspect either. Neither left a postmortem.
16. **A crashed instance that comes back under another name has no postmortem until its silence ends it,** and each restart of the collector starts that wait again. With `--forget-after 1m` and a restart every 110 s, the dead run was still current after five minutes. So by default, a collector that's restarted daily would never end one, and they'd fill the quota of instances.
17. **A leak that has stopped stays a `leak`.** One that stopped on day 20 was listed through day 32, with 40% of its old growth.
18. **A run that has ever named 10,000 sites can't report a new one,** even with no live objects, as could happen with generated code. Its `ALLOC` gets `ERR full`.
