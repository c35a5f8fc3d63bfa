#!/bin/sh
# Tries the built program, $PROGRAM, in an empty folder.
set -e

[ "$(echo 'PH0001L8 1 5' | "$PROGRAM" ask spool)" = PH0001L8.1 ]
[ -f spool/waiting/PH0001L8.1 ]
