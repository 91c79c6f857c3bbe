// A merge that gets all that's usable from a survey, and hands the rest over as set aside.
//
// Every sighting goes through the tree, whether or not it will be kept, and waits in its camera's
// buffer until it wins. So what's set aside needs no queue, and keeps its place in its stream.

part proofs/salvage

import ./buffers { Buffers, buffers_are_apart, is_next_slot }
import ./corrections { BadCorrection, Correction, shifts_by_camera }
import ./loser_tree { LoserTree }
import ./proofs/history { History }
import ./proofs/salvage_rules {
  as_recorded, camera_of, fault_in, findings_of, follow_the_rules, has_counts_of, kept_streams,
  timeline_of,
}
import ./proofs/stable_sort { end_to_end, entries_for, from_camera, is_in_order, is_stable_sort }
import ./sieve { CameraSummary, Finding, Sieve }
import ./sighting { Entry, Sighting }
import ./sort_key { SortKey, exhausted }
import ./source { BatchSize, Source, default_batch_size }

// An iterator over a survey's findings. It's unique, since a copy would give them again.
// A `for` or `list()` uses it up, so call `next` if you'll want its summary.
pub unique type Salvage<S: Source + Owned> {
  buffers: Buffers<S>,
  sieves: List<Sieve>,
  phase: Phase,
  tree: LoserTree<SortKey>,

  // Only proofs see these: the caller's corrections, and all that `next` has returned.
  pub readonly corrections: ProofOnly<List<Correction>>,
  pub readonly findings: ProofOnly<List<Finding>> = proof_only([]),
}
  claim are_in_step(@buffers, @sieves)
  claim match @phase {
    :starting(keys) => are_first_keys(keys, @buffers, @sieves) and @findings.is_empty()
    :running if @tree.winner == exhausted => is_poised(@tree, @buffers, @sieves)
    :running => has_handed_out_winner(@tree, @buffers, @sieves)
      and if timeline_of(@findings).last() is some(last) {
        may_win_after(@tree, last.sighting.time, last.camera)
      }
  }

  claim every camera, each in @sieves {
    each.findings == findings_of(@findings, camera) and each.corrections == @corrections
  }

  // Each camera's findings are the start of what it delivered, each dealt with as the rules say.
  claim every camera in 0..@sieves.size {
    own = findings_of(@findings, camera)
    own.map(each => as_recorded(each)).is_prefix_of(@buffers.history(camera).read)
      and follow_the_rules(own, @corrections)
  }

  claim every finding in @findings { 0 <= camera_of(finding) < @sieves.size }
  claim is_in_order(timeline_of(@findings))

// The tree is built once there's a first key for each camera.
type Phase = starting(List<SortKey>) | running

// `cameras` has each one that had something set aside or was given up on, in camera order. The
// timeline is whole once `next` has returned none, if no camera is listed.
pub data Summary { cameras: List<CameraSummary>, is_whole: Bool }

// The failure for giving up when there's no camera to give up on.
pub data NoFailedRead {}

NoFailedRead is Shown {
  fn text(self) -> Text {
    "a camera can only be given up on straight after its read has failed"
  }
}

pub spec fn Salvage.camera_count(self) -> Int { @sieves.size }

// For claims: all that a camera's source has delivered so far.
pub spec fn Salvage.delivered(self, camera: Int) -> List<Sighting> { @buffers.history(camera).read }

// For claims: a camera's stream from start to end, if its source can say what's unread. Giving up
// on a camera ends its stream at what was delivered.
pub spec fn Salvage.whole_stream(self, camera: Int) -> List<Sighting>? {
  @buffers.whole_stream(camera)
}

pub spec fn Salvage.was_given_up(self, camera: Int) -> Bool {
  @sieves.get(camera) is some(each) and each.summary.was_given_up
}

// For claims: whether `next` has returned none.
pub spec fn Salvage.has_ended(self) -> Bool { @phase is :running and @tree.winner == exhausted }

// Takes one source for each camera, in camera order, and corrections in any order. Nothing is read
// until a finding is asked for.
pub fn Salvage.new(
  take sources: List<S>,
  corrections: [Correction] = [],
  batch_size: BatchSize = default_batch_size,
) -> Salvage<S> fails BadCorrection {
  claim fails
    == any index in 0..corrections.size { fault_in(corrections, index, sources.size) is not none }
  claim if fails BadCorrection(bad) {
    corrections.get(bad.index) == bad.correction
      and fault_in(corrections, bad.index, sources.size) == bad.reason
  }

  claim if succeeds {
    result.camera_count() == sources.size
      and result.corrections == corrections
      and result.findings.is_empty()
      and result.failed_camera() is none
      and not result.has_ended()
      and every camera in 0..sources.size {
        result.delivered(camera).is_empty()
          and result.whole_stream(camera) == sources[camera].unread_sightings()
          and not result.was_given_up(camera)
      }
  }

  shifts = shifts_by_camera(corrections, sources.size)
  given: ProofOnly<List<Correction>> = proof_only(corrections)
  sieves = List.filled_by(sources.size, camera => Sieve.new(camera, shifts[camera], given))
  Salvage {
    buffers: Buffers.new(sources, batch_size),
    sieves,
    phase: :starting([]),
    tree: LoserTree<SortKey>.empty(),
    corrections: given,
  }
}

pub Salvage<S: Source + Owned> is Iterator {
  // Returns the next entry or sighting that's set aside, or none at the end. The entries are in
  // the same order as a Merger's, and each camera's findings are in its stream's order.
  //
  // If a source fails, so does this call, but nothing is lost, and the next call tries it again.
  fn next(edit self) -> Finding? fails S.Failure {
    claim @findings
      == old @findings + if succeeds and result is some(finding) { [finding] } else { [] }
    claim @camera_count() == (old self).camera_count() and @corrections == old @corrections
    claim @has_ended() == (succeeds and result is none)
    claim fails == (@failed_camera() is not none)
    claim every camera in 0..@camera_count() {
      (old self).delivered(camera).is_prefix_of(@delivered(camera))
        and @was_given_up(camera) == (old self).was_given_up(camera)
        and if (old self).whole_stream(camera) is some(whole) { @whole_stream(camera) == whole }
    }

    // It only ends when every source has ended or been given up on, and all they gave has come out.
    claim if @has_ended() {
      is_stable_sort(timeline_of(@findings), end_to_end(kept_streams(@findings, @camera_count())))
        and every camera in 0..@camera_count() {
          @whole_stream(camera) == @delivered(camera)
            and findings_of(@findings, camera).map(each => as_recorded(each)) == @delivered(camera)
        }
    }

    // As in a Merger, the winner is only replaced in the call after it's returned, so that no
    // sighting is in hand when a source fails.
    if edit @phase is :starting(keys) {
      read_first_keys(edit keys, edit @buffers, @sieves)
      @tree = LoserTree.new(keys)
      @phase = :running
    } else if @tree.winner != exhausted {
      replace_winner(edit @tree, edit @buffers, @sieves)
    }

    proof winner_is_waiting(@tree, @buffers, @sieves)
    proof entries_are_the_stable_sort(@findings, @sieves.size)
    if @tree.winner == exhausted { return none }
    finding = sift_winner(@tree, edit @buffers, edit @sieves)
    proof order_is_kept(@findings, finding)
    @findings = proof_only(@findings + [finding])
    finding
  }
}

// The camera whose read made the latest call of `next` fail, if any did, until it's given up on.
pub fn Salvage.failed_camera(self) -> Int? { @buffers.failed_stream }

// Carries on without the camera that `failed_camera` names, whose source is never read again. A
// source is only read when its buffer is empty, so all that it delivered has come out already.
pub fn Salvage.give_up(edit self) fails NoFailedRead {
  claim fails == ((old self).failed_camera() is none)
  claim if fails { identical(self, old self) }
  claim @findings == old @findings and @corrections == old @corrections
  claim @camera_count() == (old self).camera_count() and @has_ended() == (old self).has_ended()
  claim @failed_camera() is none
  claim every camera in 0..@camera_count() {
    @delivered(camera) == (old self).delivered(camera)
      and if (old self).failed_camera() == camera {
        @was_given_up(camera) and @whole_stream(camera) == @delivered(camera)
      } else {
        @was_given_up(camera) == (old self).was_given_up(camera)
          and @whole_stream(camera) == (old self).whole_stream(camera)
      }
  }

  camera = @buffers.failed_stream else fail NoFailedRead {}
  @buffers.cut_short(camera)
  @sieves[camera].give_up()
}

// Covers what has been handed out so far.
pub fn Salvage.summary(self) -> Summary {
  claim result.is_whole == (@has_ended() and result.cameras.is_empty())
  claim every listed in result.cameras {
    0 <= listed.camera < @camera_count()
      and has_counts_of(listed, findings_of(@findings, listed.camera))
      and listed.was_given_up == @was_given_up(listed.camera)
  }

  claim every at in 1..result.cameras.size {
    result.cameras[at - 1].camera < result.cameras[at].camera
  }

  claim every camera in 0..@camera_count() {
    result.cameras.any(listed => listed.camera == camera)
      == (@was_given_up(camera)
        or findings_of(@findings, camera).any(each => each is :set_aside(_)))
  }

  cameras = @sieves.map(each => each.summary).filter(own => own.set_aside > 0 or own.was_given_up)
  has_ended = @phase is :running and @tree.winner == exhausted
  Summary { cameras, is_whole: has_ended and cameras.is_empty() }
}

// These take a salvage's fields, since its claims don't hold partway through a call.
fn read_first_keys<S: Source + Owned>(
  edit keys: List<SortKey>,
  edit buffers: Buffers<S>,
  sieves: [Sieve],
) {
  proved require are_in_step(buffers, sieves), are_first_keys(keys, buffers, sieves)
  claim are_in_step(buffers, sieves)
    and are_first_keys(keys, buffers, sieves)
    and streams_continue(buffers, old buffers)
  claim fails == (buffers.failed_stream is not none)
  claim if succeeds { keys.size == sieves.size }

  keys.reserve(sieves.size - keys.size)
  while keys.size < sieves.size {
    invariant are_in_step(buffers, sieves) and are_first_keys(keys, buffers, sieves)
    invariant streams_continue(buffers, old buffers)

    camera = keys.size
    slot = if sieves[camera].summary.was_given_up { none } else { buffers.refill(camera) }
    keys.push(key_of(buffers, sieves[camera], slot))
  }
}

// A sighting's key depends on what became of the one before it, so no group plays ahead.
fn replace_winner<S: Source + Owned>(
  edit tree: LoserTree<SortKey>,
  edit buffers: Buffers<S>,
  sieves: [Sieve],
) {
  proved require are_in_step(buffers, sieves), has_handed_out_winner(tree, buffers, sieves)
  claim are_in_step(buffers, sieves) and streams_continue(buffers, old buffers)
  claim if succeeds {
    is_poised(tree, buffers, sieves)
      and may_win_after(tree, winning_time(old tree), (old tree).leader())
  } else {
    identical(tree, old tree)
      and has_handed_out_winner(tree, buffers, sieves)
      and buffers.failed_stream is not none
  }

  spec before = tree
  spec unread = buffers
  proof loser_tree.winner_is_least(tree)
  last_slot = sort_key.slot_of(tree.winner)
  camera = buffers.stream_of(last_slot)
  slot = if sieves[camera].summary.was_given_up { none } else { buffers.slot_after(last_slot) }
  tree.resume(camera, key_of(buffers, sieves[camera], slot))
  _ = tree.advance(camera)
  prove is_poised(tree, buffers, sieves)
  proof winner_is_waiting(tree, buffers, sieves)
  proof buffers_are_apart(buffers, camera)
}

fn sift_winner<S: Source + Owned>(
  tree: LoserTree<SortKey>,
  edit buffers: Buffers<S>,
  edit sieves: [Sieve],
) -> Finding {
  proved require are_in_step(buffers, sieves),
    is_poised(tree, buffers, sieves),
    tree.winner != exhausted
  claim are_in_step(buffers, sieves) and has_handed_out_winner(tree, buffers, sieves)
  claim buffers.failed_stream is none and buffers.has_same_streams(old buffers)
  claim camera_of(result) == tree.leader()
  claim if result is :entry(entry) { entry.sighting.time == winning_time(tree) }
  claim every camera, each in sieves {
    before = (old sieves)[camera]
    each.findings == before.findings + (if camera == tree.leader() { [result] } else { [] })
      and each.corrections == before.corrections
      and each.summary.was_given_up == before.summary.was_given_up
      and buffers.history(camera).read == (old buffers).history(camera).read
  }

  proof winner_is_waiting(tree, buffers, sieves)
  Entry { camera, sighting } = buffers.hand_out(sort_key.slot_of(tree.winner))
  sieves[camera].sift(sighting)
}

// The key of a camera's next sighting, which is in `slot` if there is one.
fn key_of<S: Owned>(buffers: Buffers<S>, sieve: Sieve, slot: Size?) -> SortKey {
  spec history = buffers.history(sieve.summary.camera)
  proved require is_next_slot(history, slot)
  claim is_next_key(result, history, sieve)

  next = slot else return exhausted
  sort_key.pack(sieve.turn_of(buffers.slots[next]), next)
}
