import system { FakeLog, FakeStdout }
import timeline { CameraSummary, Salvage }
import ./loop_runner { given_up, run_loop }
import ../tests/helpers { written_findings }

test "the demo prints one night in order, and stops at the reset clock" {
  var stdout = FakeStdout.new()
  code = with Console = edit stdout, Log = FakeLog.new() { main() }
  expect code == 0
  expect stdout.out.utf8_lossy().lines() == [
    "00:12  ford       1 badger",
    "01:35  ford       4 red deer",
    "01:35  salt lick  2 badger",
    "02:20  salt lick  4 red deer",
    "04:20  ford       1 lynx",
    "",
    "The next night:",
    "00:30  ford       1 lynx",
    "stopped: camera 0 ran backwards at photo 2, from time 30 to 0",
  ]
}

test "a line that can't be read stops the merge" {
  expect print_timeline([MemoryCard { lines: ["5,yeti,1"] }]) fails BadLine { line: "5,yeti,1" }
}

fn card_cut_short() -> MemoryCard {
  MemoryCard { lines: List.filled_by(30, at => "{at + 1},lynx,1") + ["31,ly"] }
}

test "a salvage keeps all the good lines before one that's cut short" {
  var salvage = Salvage.new([card_cut_short()], batch_size: each(1, 8, 30, 32))
  for photo in 1..=30 {
    expect salvage.next() is some(:entry(entry)) and entry.sighting.photo == photo
  }

  for _ in 0..2 { expect salvage.next() fails BadLine { line: "31,ly" } }
  salvage.give_up()
  expect salvage.next() is none
  expect salvage.summary().cameras == [CameraSummary { camera: 0, kept: 30, was_given_up: true }]
}

test "an ordinary merge gives those lines too, and then fails" {
  var merger = Merger.new([card_cut_short()], each(1, 8, 30, 32))
  for photo in 1..=30 {
    expect merger.next() is some(entry) and entry.sighting.photo == photo
  }

  expect merger.next() fails BadLine { line: "31,ly" }
}

// These cards are long enough to fill batches larger than the default.
type CardBatch = Int where 1 <= it <= 40
type Run = Int where 0 <= it <= 70

// Each run is a number of good lines, and there's a bad line between one run and the next.
fn card_with_runs(runs: [Run]) -> MemoryCard {
  var lines = List<Text>()
  for at, run in runs {
    if at > 0 { lines.push("bad line {at}") }
    for _ in 0..run { lines.push("{lines.size + 1},lynx,3") }
  }

  MemoryCard { lines }
}

test "a card delivers just the lines before its first bad one, and then always fails with it" (
  first_run: Run,
  later_runs: List<Run>,
  batch_size: CardBatch,
) {
  var merger = Merger.new([card_with_runs([first_run] + later_runs)], batch_size)
  for line in 1..=first_run {
    expect merger.next() is some(entry)
      and entry.sighting == Sighting { time: line, photo: u32(line), species: 1, animals: 3 }
  }

  if later_runs.is_empty() {
    expect merger.next() is none
  } else {
    for _ in 0..3 { expect merger.next() fails BadLine { line: "bad line 1" } }
  }
}

test "README.md's loop keeps what comes before each card's bad line" {
  cards: List<MemoryCard> = [
    MemoryCard { lines: ["10,lynx,1", "30,lynx,1", "4", "50,lynx,1"] },
    MemoryCard { lines: ["20,lynx,1", "40,lynx,1"] },
    MemoryCard { lines: ["5,yeti,1", "60,lynx,1"] },
  ]

  outcome = run_loop(cards, each(1, 8, 30, 32))
  expect written_findings(outcome.findings) == "0:10 1:20 0:30 1:40"
  expect outcome.summary.cameras == [given_up(0, kept: 2), given_up(2, kept: 0)]
  expect outcome.printed
    == ["gave up on camera 0, with 2 kept", "gave up on camera 2, with 0 kept", "whole: false"]
}
