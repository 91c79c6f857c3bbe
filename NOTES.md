# Notes

## Open questions
None.

## Rules that must always hold
1. No sighting is lost, repeated or credited to another camera, even when a stream is empty or a time is the largest possible. A span leaves out only the sightings whose times are outside it. In a salvage, every sighting delivered reaches the caller exactly once, as an entry or as set aside, and in its stream's order.
2. The timeline is what a stable sort of the streams would give, laid end to end in camera order. With a span, it's just the entries of that timeline from the first time to the last, both included, in the same order. In a salvage, it's the stable sort of the kept sightings by corrected time. How the streams are cut into batches makes no difference.
3. A stream that runs backwards in time never gives a timeline that's out of order or that seems complete. The ordinary merge stops with an error, even if it has a span and the step back is outside it. So a span reads every source to its end, and has no way to stop early. A salvage sets sightings aside, and is only called whole once it has ended with nothing set aside and no camera given up on.
4. Memory depends only on the batch size and the numbers of streams and corrections, however long the streams are and however much is set aside or lies outside a span.
5. Each sighting costs one comparison for each level of the tree, so twenty million merge in seconds, or are salvaged in seconds.
6. The demo's card delivers every sighting before its first bad line exactly once, whatever the batch size.
7. README.md's loop loses nothing from a card whose reads each succeed by the third try, even through its species source. It never ends normally by giving up for the caller's deadline.
8. README.md's loop and its species source run as shown.

## Other rules
- Making a merger or a salvage reads nothing. The first result needs a batch from every camera, and after that a source is read only when its buffer is empty and another result is asked for.
- A source that has ended, or that was given up on, is never read again.
- A merge of no cameras is an empty timeline, and a salvage of none is whole once it has ended.
- A span whose first time is later than its last is refused before anything is read, even with no cameras. An end that's left out is no limit, so such a span is never refused.
- A merge with a span makes the same reads and meets the same failures as one without, in the same order. So a failed read or a step back can come before the span's first entry, or after its last.
- A sighting that's set aside comes straight after its camera's previous sighting. If its camera has had none kept, it comes where an entry at the smallest time would.
- A salvage has ended once `next()` has returned none, and not as soon as its last sighting is out.
- A step back isn't a failed read, so the ordinary merge names no failed camera for its own `RanBackwards`.
- Once a camera has been given up on, no camera is named as failed until another read fails. So giving up twice in a row is refused.
- If several corrections are wrong, the first in the caller's list is reported. Of two for one camera and position, the later is the wrong one.
- README.md's loop tries a failed read again at once, with no pause. If it's run again on a salvage after it has failed, each read has three new tries.
- README.md's species source passes a failure on at once if it's in the call's first read of the card, or the caller is canceled or past its deadline. So under the loop, a card that dies behind it is tried three to five times.
