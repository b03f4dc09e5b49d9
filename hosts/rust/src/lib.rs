//! Has `cargo test` compile and run the Rust in README.md.

#[cfg(doctest)]
#[doc = include_str!("../../../README.md")]
struct Readme;
