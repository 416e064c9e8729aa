# oxyplant

Solves the repeating cycle of a two-bed oxygen plant. SPEC.md says what it's for.
