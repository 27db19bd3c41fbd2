#!/bin/sh
# This test starts a process, so it's marked to be left out of a plain `stet test`.
exec stet test --scripts --browser site/src/screens.tests --only "the album has yellow only"
