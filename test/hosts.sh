#!/bin/sh
# Builds the crate, and runs the Rust caller's tests against it.
set -eu

stet build --lib rust separator.stet -o dist/rust
cargo test --offline --quiet --release --manifest-path hosts/rust/Cargo.toml
