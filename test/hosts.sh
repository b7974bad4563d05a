#!/bin/sh
set -e

# Builds the crate, and runs the Rust caller's tests on it. This starts in the project's folder.
stet build --lib rust trail.stet -o dist/rust
cargo test --release --offline --quiet --manifest-path hosts/rust/Cargo.toml --target-dir dist/cargo
