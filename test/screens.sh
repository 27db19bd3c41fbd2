#!/bin/sh
# These tests start a process, so they're marked to be left out of a plain `stet test`.
exec stet test --scripts --browser site/src/screens.tests --only "the window has no stray yellow"
