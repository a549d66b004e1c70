# Section Derivation Lookup

Tells you where a section of a code came from, step by step, back to its original enactment.
