# Notes

## Rules that must always hold
1. No sighting is lost, repeated or credited to another camera, even when a stream is empty or a time is the largest possible. A span leaves out only the sightings whose times are outside it. In a salvage, every sighting delivered reaches the caller exactly once, as an entry or as set aside, and in its stream's order.
2. The timeline is what a stable sort of the streams would give, laid end to end in camera order. With a span, it's just the entries of that timeline from the first time to the last, both included, in the same order. In a salvage, it's the stable sort of the kept sightings by corrected time. How the streams are cut into batches makes no difference.
3. A stream that runs backwards in time never gives a timeline that's out of order or that seems complete. The ordinary merge stops with an error, even if it has a span and the step back is outside it. So a span reads every source to its end. A salvage sets sightings aside, and is only called whole once it has ended with nothing set aside and no camera given up on.
4. Memory depends only on the batch size and the numbers of streams and corrections, however long the streams are and however much is set aside or lies outside a span.
5. Each sighting costs one comparison for each level of the tree, so twenty million merge in seconds, or are salvaged in seconds.
6. The examples run as README.md shows them, and lose no good sighting, whatever the batch size. The demo's card delivers every sighting before its first bad line exactly once. The loop for dead cards loses nothing from a card whose reads each succeed by the third try, even through the species source, and never gives up on a card for the caller's deadline.

## Other rules
- Making a merger, a span or a salvage reads nothing. The first result needs a batch from every camera. After that a source is read only when its buffer is empty and another result is asked for, and never once it has ended.
- A merge of no cameras is an empty timeline, and a salvage of none is whole once it has ended. A span of none is still refused if its first time is later than its last.
- A sighting that's set aside comes straight after its camera's previous sighting. If its camera has had none kept, it comes where an entry at the smallest time would.
- Once a camera has been given up on, no camera is named as failed until another read fails. So giving up twice in a row is refused.
- If several corrections are wrong, the first in the caller's list is reported. One with both an unknown camera and a negative position is refused for its camera.
- The loop for dead cards tries a failed read again at once, with no pause, and each read has three new tries if the loop is run again. The species source passes a failure on at once if it's in the call's first read of the card, or the caller is canceled or past its deadline. So under the loop, a card that dies behind that source is tried three to five times.
