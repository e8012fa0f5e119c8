#!/bin/sh
# Checks that each call and action panics at an id from another scheduler, though its index is in
# range, and takes one from a scheduler that has the same names.
set -e
mkdir -p tmp
stet build tests/strangers/main.stet --dev -o tmp/strangers-test
for call in name status priority state times jobs lock_name owner mailbox_name message_count post \
  stop lock unlock send receive; do
  tmp/strangers-test "$call" airship | grep -q accepted
  tmp/strangers-test "$call" submarine 2>&1 | grep -q "this id is from another scheduler" || {
    echo "$call took a stranger's id"
    exit 1
  }
done
