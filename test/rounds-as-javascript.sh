#!/bin/sh
# Ordinary tests run as native code, but players get JavaScript. A bouncing slice magnifies any
# difference in rounding, so the published landings are checked there too.
exec stet test --js site/src/course.tests site/src/menu.tests --only published
