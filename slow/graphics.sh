#!/bin/sh
# Runs test/graphics.py with the square on a GPU, which is drawn in software. Start in the project's
# folder. Any arguments name the tests to run.
stet build && SITE=site/tmp/site exec test/graphics.py --use-angle=swiftshader \
  --enable-unsafe-swiftshader --ignore-gpu-blocklist --enable-gpu --enable-gpu-rasterization "$@"
