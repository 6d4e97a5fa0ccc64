// An integer-keyed map that stores its densest range of keys in a plain array, and the scattered
// remainder in a hash table.

pub module

import ./parts/map
import ./parts/walk

// A map from any Int to a V. Its methods and their claims are in parts/map.stet.
pub type HalfMap<V: Owned + Copy> = map.HalfMap<V>

// An iterator over keys and their values, in ascending or descending order. It borrows the map.
pub type Iter<V: Owned + Copy> = walk.Iter<V>

// What `shift` fails with if a key would pass either end of Int. It has that `key`, and the
// `amount`.
pub type KeyOverflow = map.KeyOverflow
