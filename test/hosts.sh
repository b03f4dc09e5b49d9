#!/bin/sh
# Builds the crate, and runs the Rust caller's tests. It runs in the package's folder.
set -e

# These tests have to get the crate that a reader of README.md would.
build='stet build --lib rust --cancelable stitches.stet -o dist/rust'
grep -qxF "$build" README.md || { echo "README.md doesn't say: $build" >&2; exit 1; }

$build
cargo test --offline --quiet --manifest-path hosts/rust/Cargo.toml
