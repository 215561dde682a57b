#!/bin/sh
# Tests run as native code, but the page grows the picture's melon in Wasm. A single rounding
# that differed there would send the grub another way.
exec stet test --wasm src/fingerprints.tests
