// Picks one species out of a card. README.md shows this program.

import tasks
import timeline { ListSource, Salvage, Sighting, Source }

pub data OneSpecies<S: Source + Owned> { card: S, species: u16 }

pub OneSpecies<S: Source + Owned> is Source {
  fn read_batch(edit self, edit batch: [Sighting]) -> Size fails S.Failure {
    var retries_left = 0
    loop {
      // No match is in hand at a read, so a failure loses nothing.
      count = @card.read_batch(edit batch) catch problem {
        if retries_left == 0 or tasks.is_canceled() { fail problem }
        retries_left -= 1
        continue
      }

      var kept = 0
      for at in 0..count {
        if batch[at].species != @species { continue }
        batch[kept] = batch[at]
        kept += 1
      }

      // Returning 0 would end the stream, so read on unless the card has ended.
      if kept > 0 or count == 0 { return kept }

      // The caller can't tell that this is a new read, and would add its failures to the last
      // one's. So it gets its three tries here.
      retries_left = 2
    }
  }
}

const badger: u16 = 0
const lynx: u16 = 1

fn main() {
  sightings = List.filled_by(100, time => {
    Sighting { time, photo: 0, species: if time is 0 | 99 { lynx } else { badger }, animals: 1 }
  })

  for finding in Salvage.new([OneSpecies { card: ListSource.new(sightings), species: lynx }]) {
    match finding {
      :entry(entry) => Console.print("time {entry.sighting.time}: position {entry.position}")
      :set_aside(aside) => Console.print("set aside: position {aside.position}")
    }
  }
}
