// Times a season's merge, ten times over: 20 million made-up sightings from 4,000 cameras over six
// months. The sightings are made as they're asked for, and the time includes making them.
//
// Usage: season [ROUNDS]

import random
import timeline { Merger, Sighting, Source }

const camera_count = 4000
const sighting_count = 20_000_000
const second = 1000
const season_start = 1_775_001_600 * second  // 1 April 2026
const season_length = 183 * 24 * 3600 * second
const longest_burst = 5

// An animal sets it off for a burst of photos, one second apart.
type Camera {
  rng: random.Rng,
  total: u32,
  longest_gap: Int,
  keeps_whole_seconds: Bool,
  made: u32 = 0,
  time: Int = season_start,
  left_in_burst: Int = 0,
  species: u16 = 0,
}

fn Camera.new(number: Int, total: Int) -> Camera {
  bursts = total / ((1 + longest_burst) / 2) + 1
  Camera {
    rng: random.stream(1, number),
    total: u32(total),
    longest_gap: 2 * season_length / bursts,
    keeps_whole_seconds: number % 2 == 0,
  }
}

fn Camera.start_burst(edit self) {
  @time += @rng.below(@longest_gap)
  if @keeps_whole_seconds { @time -= @time % second }
  kind = @rng.below(40 * longest_burst)
  @left_in_burst = 1 + kind % longest_burst
  @species = u16(kind / longest_burst)
}

Camera is Source {
  fn read_batch(edit self, edit batch: [Sighting]) -> Size fails nothing {
    count = min(batch.size, Int(@total - @made))
    for edit sighting in batch[..count] {
      if @left_in_burst == 0 { @start_burst() }
      sighting = Sighting { time: @time, photo: @made, species: @species, animals: 1 }
      @time += second
      @left_in_burst -= 1
      @made += 1
    }

    count
  }
}

// Three dozen cameras have 50,000 sightings or more, one in forty has none, and the others share
// the rest, at a few thousand each.
fn sightings_per_camera() -> List<Int> {
  var rng = random.new(2), totals = List<Int>()
  for _ in 0..36 { totals.push(rng.between(50_000, 150_000)) }
  totals.grow_by(camera_count / 40, 0)

  var left = sighting_count - totals.sum()
  while totals.size < camera_count - 1 {
    share = left / (camera_count - totals.size)
    total = rng.between(share / 2, share * 3 / 2)
    totals.push(total)
    left -= total
  }

  totals.push(left)
  rng.shuffle(edit totals)
  totals
}

// Returns the number of entries, and a checksum of all their fields that depends on their order.
fn merge_season(totals: [Int]) -> (Int, u64) {
  cameras = List.filled_by(totals.size, number => Camera.new(number, totals[number]))
  var count = 0, checksum: u64 = 0
  for entry in Merger.new(cameras) {
    Sighting { time, photo, species, animals } = entry.sighting
    checksum = checksum *% 31 +% u64.wrap(time +% entry.camera) +% (u64(photo) + species + animals)
    count += 1
  }

  (count, checksum)
}

fn parse_rounds(args: [Setting]) -> Size? {
  if args.is_empty() { return 10 }
  [rounds] = args else return none
  Size.of(try rounds.to_int())
}

fn main() -> u8 {
  rounds = parse_rounds(Env.args()) else {
    Log.line("usage: season [ROUNDS]")
    return 2
  }

  totals = sightings_per_camera()
  start = Clock.monotonic()
  for _ in 0..rounds {
    (count, checksum) = merge_season(totals)
    Console.print("merged {count.with_commas()} sightings, with checksum {checksum}")
  }

  Log.line("that took {Clock.monotonic() - start}")
  0
}
