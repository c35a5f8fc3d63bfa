#!/bin/sh
# Cancels a request, and takes a drive down, while $PROGRAM is in the middle of a list of
# cancellations. The log goes to a pipe, so the worker stays there until this script reads on.
# slow/long_lists.sh does the same with lists that really are long.
. "$(dirname "$0")/helpers.sh"

read_log_until() {
  while read -r line; do
    case $line in $1) return ;; esac
  done <&3
  echo "the worker never logged: $1"
  exit 1
}

mkdir -p tapes/CL7 tapes/DL6
for file in CL7/0 CL7/1 DL6/0 DL6/1; do printf x > tapes/$file; done
for list in X Y; do
  seq 1500 | sed "s/.*/${list}AAAAAAAAAAAAAAAAAAAAAAAAAAAAAL9 10000000000000& 1/" |
    "$PROGRAM" ask spool > $list
done
printf 'CL7 0 1\nDL6 0 1\n' | "$PROGRAM" ask spool > /dev/null

mkfifo log
start_worker --drive t=L7 --drive u=L6 --space 1G
exec 3< log
read_log_until '* has landed'
read_log_until '* has landed'
sleep 0.3

echo "The worker finds two requests and a first list in a scan, and then a second list."
kill -STOP $worker
printf 'CL7 1 1\nDL6 1 1\n' | "$PROGRAM" ask spool > /dev/null
"$PROGRAM" cancel spool X > /dev/null
sleep 1
kill -CONT $worker
read_log_until 'X* is cancelled'
"$PROGRAM" cancel spool Y > /dev/null
read_log_until 'Y* is cancelled'

echo "Neither file is read."
echo CL7.1 | "$PROGRAM" cancel spool > /dev/null
"$PROGRAM" down spool u > /dev/null
sleep 2
cat <&3 > rest &
wait_until grep -qs 'u: unload' rest
drain_worker
wait
if grep ': read ' rest; then exit 1; fi
grep -q 'u is down' rest
