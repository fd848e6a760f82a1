#!/bin/sh
# The crash test at a person's pace, with each kill just a second after her step. It takes three minutes.
set -e
cd "$(dirname "$0")/.."
stet build
SITE=site/tmp/site PAUSE=4 GRACE=1 test/crash.py
