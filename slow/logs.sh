#!/bin/sh
# The same as test/logs.sh, with a whole minute for each measurement.
LOG_SECONDS=60 exec sh "$(dirname "$0")/../test/logs.sh"
