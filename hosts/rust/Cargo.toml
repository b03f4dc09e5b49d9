[package]
name = "sweater"
version = "0.1.0"
edition = "2021"

[dependencies]
stet_stitches = { path = "../../dist/rust" }
