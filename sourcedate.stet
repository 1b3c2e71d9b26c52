// Derives a release's fixed build timestamp from its changelog, its tag and its files' times.

pub module

must be proved
must not panic
must terminate
