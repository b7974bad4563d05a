[package]
name = "trail-link"
version = "0.1.0"
edition = "2021"

[dependencies]
stet_trail = { path = "../../dist/rust" }
