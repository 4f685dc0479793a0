#!/bin/sh
# Runs the tests of rules that take several windows in an optimized build, where the further windows
# have vector code of their own.
set -eu
stet test --optimized tests/random/windows.tests
stet test --optimized tests/sizes.tests
