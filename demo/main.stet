// Merges a night's sightings from three cameras, and then shows what happens when a clock is reset.
// Times are minutes after midnight.

import timeline { Merger, Sighting, Source }

const camera_names: List<Text> = ["ford", "ridge", "salt lick"]
const species_names: List<Text> = ["badger", "lynx", "red deer"]

data BadLine { line: Text }

// A source of your own needs only `read_batch`. This one parses lines of "time,species,animals" as
// they're asked for, and one that reads a file or a socket would look much the same.
type MemoryCard { lines: List<Text>, position: Size = 0 }

MemoryCard is Source {
  fn read_batch(edit self, edit batch: [Sighting]) -> Size fails BadLine {
    var count = 0
    while count < batch.size and @lines.get(@position) is some(line) {
      batch[count] = parse_sighting(line, photo: @position + 1) else {
        // A read that fails delivers nothing, so the good lines go first, as a short batch. The
        // position stays at the bad line, and every later read fails with it.
        if count > 0 { break }
        fail BadLine { line }
      }

      count += 1
      @position += 1
    }

    count
  }
}

fn parse_sighting(line: Str, photo: Int) -> Sighting? {
  [time, species, animals] = line.split(',').list() else return none
  Sighting {
    time: try time.to_int(),
    photo: try u32.of(photo),
    species: u16(try species_names.find_where(name => name == species)),
    animals: try u16.of(try animals.to_int()),
  }
}

fn print_timeline(take cards: List<MemoryCard>) {
  for entry in Merger.new(cards, batch_size: 2) {
    Sighting { time, species, animals, .. } = entry.sighting
    clock = "{(time / 60).zero_pad(2)}:{(time % 60).zero_pad(2)}"
    Console.print(
      "{clock}  {camera_names[entry.camera].pad_end(9)}  {animals} {species_names[species]}"
    )
  }
}

fn main() {
  print_timeline([
    MemoryCard { lines: ["12,badger,1", "95,red deer,4", "260,lynx,1"] },
    MemoryCard { lines: [] },
    MemoryCard { lines: ["95,badger,2", "140,red deer,4"] },
  ])

  Console.print("\nThe next night:")
  print_timeline([MemoryCard { lines: ["30,lynx,1", "0,lynx,1"] }]) catch problem {
    Console.print("stopped: {problem}")
  }
}
