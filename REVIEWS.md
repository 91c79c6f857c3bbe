# Reviews

## 2027-01-06, at 9752aa4
**No bug found.**

Tried from a separate program that imports the package, in an optimized build:
- 30,000 generated merges, spans and salvages agreed with an independent model on every read, result, failure and final summary. They had 0 to 66,000 cameras, batches of 1 to 100, many ties, the smallest and largest times, times at the edge of the 64-bit keys, steps back, failed reads, cameras given up on, and corrections that were wrong or overflowed.
- Twenty million sightings from 4,000 cameras took 0.4 to 2.3 s, whether they were all at one time, in reverse camera order, far apart or all from one camera, and with batches of 1 or 4,097, or a million corrections for one camera. Ten times as many took the same 2.5 to 3.1 MB. With a million cameras they took 5 to 7 s.
- README.md's three programs print what it shows, and pass `stet prove`. That refuses a source whose reads don't match its `unread_sightings`.
- One merger as another's source, each failure's message, and batch sizes too large for memory all behave as described.

### For the owner to decide
None of these breaks a rule, but each was seen, and could hurt a user. The worst is first.

1. **A source that fails partway through a batch can lose sightings with no warning.** One with the times 1 to 5 wrote 1, 2 and 3, failed once, and carried on from 4 when it was retried. The salvage gave just 4 and 5, and said that it was whole. The source is at fault, since it should offer those sightings again, but only the comment on `Source` said so. Is saying it in README.md enough?
2. **Giving up on a card like the demo's loses the good lines before a bad one.** The demo's `MemoryCard`, with 30 good lines and a last one cut short, has 30 kept with batches of 1, 24 with batches of 8, and none at the default of 32. The summary does list the camera. Users will copy that source, so should it deliver its good lines before it fails?
3. **A wrong time that doesn't step back is believed.** Of 10, 9000, 12, 13, a salvage keeps 9000 with no doubt, and sets 12 and 13 aside. The streams 10, 11, 9000 and -9000, 12, 13 are called whole. Should a caller be able to say which times are plausible?
4. **One step back outside a span can hide all of it.** If camera 0 has 2, 1 and camera 1 has 20, 30, the span from 20 to 30 fails before its first entry, and a salvage takes no span. A span also takes as long as the whole merge: 6 s for 40,000 entries near the start of 200 million. NOTES.md already asks about stopping early.
5. **A source that counts sightings it didn't write makes some up.** One that wrote nothing and returned 2 gave two entries at time 0, with no error.
6. **An inner merger's `RanBackwards` can blame the wrong camera.** A merge of one source, which read from a merger of three, failed with "camera 2 ran backwards". `failed_camera()` gave 0, and README.md's advice to wrap the failure works.

NOTES.md says where a sighting that's set aside comes among the other cameras' findings. That held in every generated salvage here, but no claim or test in the project states it.
