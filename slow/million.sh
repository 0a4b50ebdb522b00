#!/bin/sh
# Asks for each report on windows of a million requests, which takes a few minutes. Set PROGRAM to
# the built server, PORT to a free port, and DATABASE_URL to an empty database.
exec "$(dirname "$0")/../test/busy_hours.py" 1000000
