# Changelog

## [Unreleased]

## [1.2.0] - 2027-01-05
- Fix a crash.

## [1.1.0] - 2026-11-02
- Add a manual.
