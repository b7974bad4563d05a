//! Tries the built library on tracks of a real size and beyond, and on hostile codes.
//!
//! The tests are in `encoding` and `decoding`, and the other two modules are their helpers.
mod decoding;
mod encoding;
mod promises;
mod tracks;

const MILLION: usize = 1_000_000;
