# timeline

A package that merges camera traps' time-ordered streams of sightings into one timeline. The result is what a stable sort of all the streams would give, laid end to end in camera order, but the streams are only read a small batch at a time.

Add it to your program with `stet add PATH/TO/THIS/FOLDER forest/timeline`.

```stet
import forest/timeline { ListSource, Merger, Sighting }

fn seen_at(time: Int, photo: u32) -> Sighting { Sighting { time, photo, species: 7, animals: 1 } }

fn main() {
  ford = ListSource.new([seen_at(10, 1), seen_at(30, 2)])
  ridge = ListSource.new([seen_at(10, 1), seen_at(20, 2)])
  for entry in Merger.new([ford, ridge]) {
    Console.print("time {entry.sighting.time}: camera {entry.camera}")
  }
}
```
```text
time 10: camera 0
time 10: camera 1
time 20: camera 1
time 30: camera 0
```

| Name | What it is |
|-|-|
| `Sighting` | A `time`, which is any Int in a unit that all the cameras share, with a `photo` number, a `species` and a count of `animals`. |
| `Source` | The trait for one camera's stream. Its `read_batch` writes to the start of a slice and returns how many sightings it wrote. A short batch is fine, and 0 ends the stream. |
| `ListSource` | A source for sightings that are already in memory. |
| `Merger.new(sources, batch_size = 32)` | An iterator over the timeline. Use `for`, `list()`, or `next()` if you want to carry on after a source fails. |
| `Entry` | A `sighting` and its `camera`, which is its source's position in `sources`. |
| `RanBackwards` | The failure for a stream whose time goes down. It has the camera, the photo and both times. Equal times are fine. |

If a source fails, `next()` passes its failure on and loses nothing, and calling it again retries that source. If a camera runs backwards, the timeline stops just after that camera's last good sighting, and every later call fails too. Entries that came out before then are in order, but they aren't the whole timeline.

demo/main.stet shows how to write a source, and what a camera with a reset clock looks like:

    stet build demo/main.stet -o tmp/demo && tmp/demo

## Speed and memory
Each node of a loser tree keeps the loser's time and stream number as one key, so a level costs one comparison, ties included, and no branch that depends on it. A stream that has ended becomes a key above every real one. The cameras are divided into 16 groups, each of which plays one key ahead, so that the processor can work on several sightings at once.

Keys are 64 bits for as long as the times fit. For 4,000 cameras at the default batch size, that's 2^47 ticks from the earliest sighting: thousands of years in milliseconds, four years in microseconds or 39 hours in nanoseconds. After that the merger carries on with 128-bit keys, which give the same timeline in about twice the time.

    stet build bench/season.stet -o tmp/season && tmp/season

That makes up a season of 20 million sightings from 4,000 cameras, and merges it, ten times over. It takes about 4.3 s on one core of a 2 GHz Xeon, of which over a quarter goes on making up the sightings, and peaks at 2.6 MB.

    stet build bench/main.stet -o tmp/bench && tmp/bench

That merges 20 million evenly spread sightings and checks each entry, in about 0.4 s. `tmp/bench 4000 50000 32` does ten times as many in the same memory.

The buffers take 16 bytes × cameras × batch size, with the batch size rounded up to a power of two. That's 2 MB for 4,000 cameras at the default. The rest of the merger takes about 1 KB and under 60 bytes a camera, not counting your sources. Larger batches mean fewer reads but more cache misses: the second benchmark takes about a quarter longer with batches of 256.

## What's proved, and what isn't
**Proved,** for every time and every place in the buffers:
- Comparing two 128-bit keys orders them by time and then by place, and a key gives back the time and place that went into it.
- A 64-bit key is made just when the time is in its range. It stands for the same time and place as the 128-bit key, and compares the same way. This assumes that the place fits in the bits that the merger set aside, which is checked for every key.
- At both widths, the key of an ended stream loses to every real sighting, even one at the largest time.
- In a single match, at either width, the smaller key wins and the larger one loses.

**Only tested:** the tree as a whole, the buffers and the merger, including that places are numbered in camera order, and the change from one width of key to the other. So it's tests that show that every sighting comes out once, that the timeline matches a stable sort, that a backwards stream is reported, that a failed read loses nothing, that a source isn't read early, and that nothing is allocated after the first entry. They compare the merger with a stable sort, and call by call with a plain merger. They use generated streams with ties, empty cameras, extreme times, short batches and failing sources, as well as the full twenty million.

**Checked at run time:** each sighting's time against the one before it. The program panics if a batch size is below 1, if the buffers can't fit in memory, or if a source reports more sightings than its batch holds. Nothing can tell if a source reports sightings that it didn't write.
