#!/bin/sh
# Checks the build sheet as it comes out on paper. `stet test --scripts` puts the built site in SITE.
exec node --test-reporter=spec test/print/sheet.mjs
