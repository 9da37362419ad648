#!/bin/sh
# The largest week that the quotas allow: 3,000 duties and 24,000 trips a day, with names of 100
# bytes, and 10,000 drivers. It needs PROGRAM and PORT, as the scripts in test/ do.
set -e
exec "$(dirname "$0")/../test/whole_week.py" 3000 10000
