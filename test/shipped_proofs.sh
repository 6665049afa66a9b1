#!/bin/sh
# Every claim has to be proved from just the files that a user gets, which leave out the saved
# searches in proofs/. slow/ship.sh runs a user's own commands, but is too slow for the gate.
. test/support/user.sh

new_program user
stet add "$project" acme/canary
mv deps/acme.canary "$work/shipped"
cd "$work/shipped"
stet prove --time-limit none
