tern (1.1-1) unstable; urgency=medium

  * New upstream release.

 -- Ann Lee <ann@example.org>  Mon, 02 Nov 2026 09:30:00 +0100

tern (1.0-1) unstable; urgency=low

  * Initial release.

 -- Ann Lee <ann@example.org>  Mon, 01 Jun 2026 14:00:00 +0200
