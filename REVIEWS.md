# Reviews

## 2027-01-06, at 9752aa4
**No bug found.**

Tried from a separate program that imports the package, in an optimized build:
- 30,000 generated merges, spans and salvages agreed with an independent model on every read, result, failure and final summary. They had 0 to 66,000 cameras, batches of 1 to 100, many ties, the smallest and largest times, times at the edge of the 64-bit keys, steps back, failed reads, cameras given up on, and corrections that were wrong or overflowed.
- Twenty million sightings from 4,000 cameras took 0.4 to 2.3 s, whether they were all at one time, in reverse camera order, far apart or all from one camera, and with batches of 1 or 4,097, or a million corrections for one camera. Ten times as many took the same 2.5 to 3.1 MB. With a million cameras they took 5 to 7 s.
- README.md's three programs print what it shows, and pass `stet prove`. That refuses a source whose reads don't match its `unread_sightings`.
- One merger as another's source, each failure's message, and batch sizes too large for memory all behave as described.

### For the owner to decide
None of these breaks a rule, but each was seen, and could hurt a user. The worst is first.

1. **A source that fails partway through a batch can lose sightings with no warning.** One with the times 1 to 5 wrote 1, 2 and 3, failed once, and carried on from 4 when it was retried. The salvage gave just 4 and 5, and said that it was whole. The source is at fault, since it should offer those sightings again, but only the comment on `Source` said so. Is saying it in README.md enough?
2. **Giving up on a card like the demo's loses the good lines before a bad one.** The demo's `MemoryCard`, with 30 good lines and a last one cut short, has 30 kept with batches of 1, 24 with batches of 8, and none at the default of 32. The summary does list the camera. Users will copy that source, so should it deliver its good lines before it fails?
3. **A wrong time that doesn't step back is believed.** Of 10, 9000, 12, 13, a salvage keeps 9000 with no doubt, and sets 12 and 13 aside. The streams 10, 11, 9000 and -9000, 12, 13 are called whole. Should a caller be able to say which times are plausible?
4. **One step back outside a span can hide all of it.** If camera 0 has 2, 1 and camera 1 has 20, 30, the span from 20 to 30 fails before its first entry, and a salvage takes no span. A span also takes as long as the whole merge: 6 s for 40,000 entries near the start of 200 million. NOTES.md already asks about stopping early.
5. **A source that counts sightings it didn't write makes some up.** One that wrote nothing and returned 2 gave two entries at time 0, with no error.
6. **An inner merger's `RanBackwards` can blame the wrong camera.** A merge of one source, which read from a merger of three, failed with "camera 2 ran backwards". `failed_camera()` gave 0, and README.md's advice to wrap the failure works.

NOTES.md says where a sighting that's set aside comes among the other cameras' findings. That held in every generated salvage here, but no claim or test in the project states it.

## 2027-01-06, second review, at 34dfdd4
**No bug found.**

Tried what the first review didn't, from separate programs that import the package:
- **Real files.** A merge, a span and a salvage of 4,000 open files, with 345,000 sightings in nanoseconds and many ties, matched Python's stable sort in every field. With 203 of the files cut short inside a record, the merge failed, and the salvage kept every complete record and wasn't whole.
- **Other builds.** Those answers were the same in a development build, an optimized one, a release and JavaScript. JavaScript also got the smallest and largest times right, and those around 2^53.
- **Sources that wait.** 200 merges in tasks at the same time, with over 6,000 reads cut short by deadlines and retried, lost and repeated nothing.
- **Costs.** Twenty million sightings took 1 s when they came one to a read and every other read failed. Giving up on a million cameras took 0.3 s, as did a million corrections at multiples of a power of two. None of the three kinds of merge copies the sightings of `ListSource`s that are handed over.
- **An importer's side.** It can catch `BadSpan`, `BadCorrection` and `NoFailedRead` by name, write findings and a summary as JSON, and pass `stet prove deps`. It can't prove that a source's own `RanBackwards` stops the merge for good, which would be false.
- The four benchmarks refuse or handle the empty, tiny and wrong arguments that they were given.

### For the owner to decide
None of these breaks a rule, but each was seen, and could hurt a user. The worst is first.

1. **A source that filters its batch can end its stream early, with no warning.** One kept only the lynx from each batch of a card of 100 sightings, whose first and last were lynx. With batches of 128 the salvage gave both. At the default of 32, a batch had no lynx, so the source returned 0, and the salvage gave one and said that it was whole. The source is at fault, but that's the obvious way to pick a species or skip blank photos. Should README.md say that such a source has to read on until it has something?
2. **Leaving a dead card out of a second run moves the corrections to other cameras.** The cards were empty, then 10, 20, then 75, 85, with camera 1 shifted by 60, which gives 70, 75, 80, 85. Without the empty card, the same correction gives 10, 20, 135, 145, which is also called whole. Should README.md say to keep every camera's place in the list?
3. **README.md's loop for dead cards gives up at any failure.** A card with 1, 2, 3 whose first read failed just once lost all three. When the caller's own deadline passed, the loop gave up on all of 4,000 good cards, and ended normally. The summary does list them, but the sample doesn't look at it. Users will copy it, so should it retry first, and stop if it's canceled?
4. **Leaving a span early skips the check that it reads every stream for.** If a camera has 10, 28, 22, `first()` on the span from 20 to 30 gives 28 with no error, though 22 is earlier.
5. **`summary()` visits every camera, even if it lists none.** With 4,000 cameras, asking after each of 400,000 findings took 3.7 s. At that rate twenty million would take three minutes.
6. **Sources are read one at a time, so their waits add up.** 4,000 cameras with one sighting each, and a wait of 1 ms for each read, took 9 s.
7. **The second argument is a batch size for a `Merger`, but a first time for a `SpanMerger`.** `SpanMerger.new(cards, 64)` compiles, and leaves out everything before time 64.

## The owner's answers to both reviews
The demo or README.md now deals with the first review's point 2, and the second's points 1 to 4. A span gets no way to stop early. The rest need no change in behavior.
