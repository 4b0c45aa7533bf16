# vcpusched

A Stet package that runs virtual CPUs on simulated physical cores by weighted credits.
