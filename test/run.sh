#!/bin/sh
# Tries the built program, $PROGRAM, in an empty folder.
set -e

"$PROGRAM" menu | grep -q 'Peas and carrots'
"$PROGRAM" --help | grep -q usage
