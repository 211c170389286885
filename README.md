# Parking price oddity finder

A library for Go programs. SPEC.md says what it is for.
