#!/bin/sh
# Converts a small mailbox with the built program, $PROGRAM, in an empty folder.
set -eu

separator='From ann@example.org Thu Jan  2 03:04:05 2020'
printf '%s\nSubject: one\n\n\377\n\n%s\nStatus: RO\nSubject: two\n\nRead.\n\n' \
  "$separator" "$separator" > in

[ "$("$PROGRAM" in mail/out)" = '2 messages written' ]
printf 'Subject: one\n\n\377\n' | cmp - mail/out/new/*.P*Q0000001."$(uname -n)":2,
printf 'Subject: two\n\nRead.\n' | cmp - mail/out/cur/*.P*Q0000002."$(uname -n)":2,S
[ -z "$(ls -A mail/out/tmp)" ]

# Other users can't read the mail.
ls -ld mail/out | grep -q '^drwx------'
ls -l mail/out/cur/* | grep -q '^-rw-------'

# A pipe can't be read again after an interruption, so it's refused, without waiting for a writer.
mkfifo pipe
status=0
"$PROGRAM" pipe piped 2> /dev/null || status=$?
[ "$status" = 1 ]
[ ! -e piped ]

"$PROGRAM" --help | grep -q usage
