#!/bin/sh
# The most bids that a pass, a skip or a closing can set off: 9,999, for 3,000 duties a day. It needs
# PROGRAM and PORT, as the scripts in test/ do.
set -e
exec "$(dirname "$0")/../test/many_bids.py" 3000 9999
