// Sorts, compacts, expands and pads private records, with array accesses that depend only on public
// sizes.

pub module

import ./core/recording

pub type Access = recording.Access
pub type AccessKind = recording.AccessKind
pub type Array = recording.Array
pub trait Observer = recording.Observer
pub type Recorder = recording.Recorder
pub type Unobserved = recording.Unobserved
