# Notes

## Open questions
- SPEC.md doesn't say whether the merge should go on without a camera that runs backwards. It stops, since carrying on would give a timeline that lacks sightings.
- Should a source's failure say which camera it came from? It's passed on unchanged. So if one merger feeds another, the inner one's `RanBackwards` looks like the outer one's, and can name a camera that did nothing wrong. Wrapping each failure with its camera would settle that, but would change every caller's `catch`.
- Should the merger look for a source that counts sightings that it didn't write? It trusts the count, so such a source can repeat earlier sightings with no error. Marking each batch before a read would catch it, but would cost a write for each slot, and set aside one value that no sighting could then have.

## Rules that must always hold
1. No sighting is lost, repeated or credited to another camera, even when a stream is empty or a time is the largest possible.
2. The timeline is what a stable sort of the streams would give, laid end to end in camera order. How the streams are cut into batches makes no difference.
3. A stream that runs backwards in time is reported as an error, and never gives a timeline that's out of order or that seems complete.
4. Memory depends only on the number of streams and the batch size, however long the streams are.
5. Each sighting costs one comparison for each level of the tree, so twenty million merge in seconds.

## Other rules
- Making a merger reads nothing. The first entry needs a batch from every camera, and after that a source is read only when its buffer is empty and another entry is asked for.
- A source that has ended is never read again.
- A merge of no cameras is an empty timeline.
