# timeline

A package that merges camera traps' time-ordered streams of sightings into one timeline.
