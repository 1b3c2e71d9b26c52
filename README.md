# sourcedate

A Stet package that derives a release's fixed build timestamp from its changelog, its tag and its files' times.
