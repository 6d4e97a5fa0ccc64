# halfmap

An integer-keyed map that stores its densest range of keys in a plain array, and the scattered
remainder in a hash table. SPEC.md describes it.
