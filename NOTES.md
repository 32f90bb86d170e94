# Notes

## Open questions
SPEC.md is a brief, so these were decided without the owner.
- **When does startup end?** Each instance says how long its startup lasts, since only it can know.
- **What is a reporting gap?** A jump in an instance's event numbers. A broken connection isn't one if the instance sends the missing events afterward.
- **Should evidence outlive a restart?** Running out of memory causes one, just when the evidence is wanted. So a run's last suspects are kept, in a report apart from that on live objects.
- **Is a cache that still fills at a steady pace a suspect?** Yes, until it slows, stops or evicts. Before that, its objects' ages are exactly those of a leak.

## Rules that must always hold
1. Memory that was allocated only at startup is never called a leak.
2. A reused address is a new object, with nothing of the old one's age, size, site or uncertainty.
3. A restart ends all of that instance's objects, and nobody else's.
4. An object whose release could have fallen in a gap is marked uncertain, and nothing is called a leak on the strength of such objects.
5. Code that leaves objects behind in period after period is a suspect. A single burst isn't, and nor is a cache that has leveled off or that releases its old objects.
6. An event that was confirmed is never lost, and one that's sent again never counts twice.
