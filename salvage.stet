// A merge that gets all that's usable from a survey, and hands the rest over as set aside.
//
// Every sighting goes through the tree, whether or not it will be kept, and waits in its camera's
// buffer until it wins. So what's set aside needs no queue, and keeps its place in its stream.

import ./buffers { Buffers }
import ./corrections { BadCorrection, Correction, shifts_by_camera }
import ./loser_tree { LoserTree }
import ./sieve { CameraSummary, Finding, Sieve }
import ./sort_key { SortKey, exhausted }
import ./timeline { BatchSize, Entry, Source, default_batch_size }

// An iterator over a survey's findings. It's unique, since a copy would give them again.
// A `for` or `list()` uses it up, so call `next` if you'll want its summary.
pub unique type Salvage<S: Source + Owned> {
  buffers: Buffers<S>,
  sieves: List<Sieve>,
  phase: Phase,
  tree: LoserTree<SortKey>,
}

// The tree is built once there's a first key for each camera.
type Phase = starting(List<SortKey>) | running

// `cameras` has each one that had something set aside or was given up on, in camera order. The
// timeline is whole once `next` has returned none, if no camera is listed.
pub data Summary { cameras: List<CameraSummary>, is_whole: Bool }

// The failure for giving up when there's no camera to give up on.
pub data NoFailedRead {}

NoFailedRead is Shown {
  fn text(self) -> Text {
    "a camera can only be given up on straight after its read has failed"
  }
}

// Takes one source for each camera, in camera order, and corrections in any order. Nothing is read
// until a finding is asked for.
pub fn Salvage.new(
  take sources: List<S>,
  corrections: [Correction] = [],
  batch_size: BatchSize = default_batch_size,
) -> Salvage<S> fails BadCorrection {
  shifts = shifts_by_camera(corrections, sources.size)
  given: ProofOnly<List<Correction>> = proof_only(corrections)
  sieves = List.filled_by(sources.size, camera => Sieve.new(camera, shifts[camera], given))
  Salvage {
    buffers: Buffers.new(sources, batch_size),
    sieves,
    phase: :starting([]),
    tree: LoserTree<SortKey>.empty(),
  }
}

pub Salvage<S: Source + Owned> is Iterator {
  // Returns the next entry or sighting that's set aside, or none at the end. The entries are in
  // the same order as a Merger's, and each camera's findings are in its stream's order.
  //
  // If a source fails, so does this call, but nothing is lost, and the next call tries it again.
  fn next(edit self) -> Finding? fails S.Failure {
    // As in a Merger, the winner is only replaced in the call after it's returned, so that no
    // sighting is in hand when a source fails.
    if @phase is :starting(_) { @start() } else if @tree.winner != exhausted { @replace_winner() }
    if @tree.winner == exhausted { return none }
    Entry { camera, sighting } = @buffers.hand_out(sort_key.slot_of(@tree.winner))
    @sieves[camera].sift(sighting)
  }
}

// The camera whose read made the latest call of `next` fail, if any did, until it's given up on.
pub fn Salvage.failed_camera(self) -> Int? { @buffers.failed_stream }

// Carries on without the camera that `failed_camera` names, whose source is never read again. A
// source is only read when its buffer is empty, so all that it delivered has come out already.
pub fn Salvage.give_up(edit self) fails NoFailedRead {
  camera = @buffers.failed_stream else fail NoFailedRead {}
  @buffers.cut_short(camera)
  @sieves[camera].give_up()
}

// Covers what has been handed out so far.
pub fn Salvage.summary(self) -> Summary {
  cameras =
    @sieves.map(each => each.summary).filter(camera => camera.set_aside > 0 or camera.was_given_up)
  has_ended = @phase is :running and @tree.winner == exhausted
  Summary { cameras, is_whole: has_ended and cameras.is_empty() }
}

fn Salvage.start(edit self) {
  :starting(keys) = edit @phase else panic("the salvage has started already")
  keys.reserve(@sieves.size - keys.size)
  while keys.size < @sieves.size {
    camera = keys.size
    slot = if @sieves[camera].summary.was_given_up { none } else { @buffers.refill(camera) }
    keys.push(key_of(@buffers, @sieves[camera], slot))
  }

  @tree = LoserTree.new(keys)
  @phase = :running
}

// A sighting's key depends on what became of the one before it, so no group plays ahead.
fn Salvage.replace_winner(edit self) {
  last_slot = sort_key.slot_of(@tree.winner)
  camera = @buffers.stream_of(last_slot)
  slot = if @sieves[camera].summary.was_given_up { none } else { @buffers.slot_after(last_slot) }
  @tree.resume(camera, key_of(@buffers, @sieves[camera], slot))
  _ = @tree.advance(camera)
}

// The key of a camera's next sighting, which is in `slot` if there is one.
fn key_of<S: Owned>(all: Buffers<S>, camera: Sieve, slot: Size?) -> SortKey {
  next = slot else return exhausted
  sort_key.pack(camera.turn_of(all.slots[next]), next)
}
