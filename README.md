# Design Choice Scorecard

A full-screen terminal form for choosing among designs. SPEC.md describes it.
