tern (1.3-1) unstable; urgency=medium

  * Fix a crash.

 -- Ann Lee <ann@example.org>  Tue, 05 Jan 2027 10:00:00 +0100

tern (1.2-1) unstable; urgency=medium

  * Add a manual.

 -- Ann Lee <ann@example.org>  Mon, 01 Jun 2026 14:00:00 +0200

tern (1.1-1) unstable; urgency=medium

  * New upstream release.

 -- Ann Lee <ann@example.org>  Mon, 02 Nov 2026 09:30:00 +0100
