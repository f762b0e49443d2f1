#!/bin/sh
# Runs the built program, $PROGRAM, on a small mailbox.
set -eu

mkdir spool
cat > spool/club <<'MAIL'
From ann@example.org Tue Jan  5 21:30:00 2021
From: Ann Lee <ann@example.org>
Subject: Saturn

The rings are edge on.

From bob@example.org Tue Jan  5 22:00:00 2021
Subject: Cut off

The seeing was
MAIL
tail -n 4 spool/club > torn
chmod 660 spool/club
identity=$(stat -c '%i %a' spool/club)

"$PROGRAM" spool/club issues --title 'Club reports' > report
diff - report <<'REPORT'
set aside incomplete-0001.mbox (it ends in its body)
published issue-0001.eml (1 post)
0 posts waiting
REPORT
cmp torn issues/incomplete-0001.mbox
grep -qF '1. Saturn (Ann Lee)' issues/issue-0001.eml

# The mailbox is the same file, now empty, and nothing is left beside it.
test "$(stat -c '%i %a %s' spool/club)" = "$identity 0"
test "$(ls -A spool)" = club

# Only a plain file is taken for a mailbox.
status=0
"$PROGRAM" /dev/null issues 2> refusal || status=$?
test "$status" = 1
grep -qF /dev/null refusal
