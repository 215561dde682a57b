#!/bin/sh
# Tests run as native code, but the page grows the pins' melon in JavaScript. A single rounding
# that differed there would send the grub another way.
exec stet test --js src/fingerprints.tests
