// Merges camera traps' time-ordered streams of sightings into one timeline.
//
// This is the list of all the names that a caller can use. Each is described where it's declared.
//
// sighting.stet, source.stet and merger.stet are pub modules too, though nobody needs to import
// them. An alias isn't enough for a library whose own public source or iterator names their types.

pub module

import ./corrections
import ./merger
import ./salvage
import ./sieve
import ./sighting
import ./source
import ./span

// What every kind of merge reads.
pub type Sighting = sighting.Sighting
pub trait Source = source.Source
pub type ListSource = source.ListSource
pub type BatchSize = source.BatchSize
pub const default_batch_size: BatchSize = source.default_batch_size

// The ordinary merge, what it hands out, and how it stops at a bad clock.
pub type Merger<S: Source + Owned> = merger.Merger<S>
pub type Entry = sighting.Entry
pub type RanBackwards = sighting.RanBackwards

// An ordinary merge of just a span of time, and how it refuses one.
pub type SpanMerger<S: Source + Owned> = span.SpanMerger<S>
pub type BadSpan = span.BadSpan

// The second kind of merge, which carries on past bad clocks, and what it takes and hands out.
pub type Salvage<S: Source + Owned> = salvage.Salvage<S>
pub type Correction = corrections.Correction
pub type BadCorrection = corrections.BadCorrection
pub type BadCorrectionReason = corrections.BadCorrectionReason
pub type Finding = sieve.Finding
pub type SalvagedEntry = sieve.SalvagedEntry
pub type SetAside = sieve.SetAside
pub type SetAsideReason = sieve.SetAsideReason
pub type Summary = salvage.Summary
pub type CameraSummary = sieve.CameraSummary
pub type NoFailedRead = salvage.NoFailedRead
