// Merges camera traps' time-ordered streams of sightings into one timeline.

pub module
