[package]
name = "publish"
version = "0.1.0"
edition = "2021"

[dependencies]
stet_separator = { path = "../../dist/rust" }
