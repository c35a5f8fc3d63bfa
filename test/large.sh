#!/bin/sh
# Runs the built program, $PROGRAM, on a long backlog and on a large file.
set -e
library=$(cd "$(dirname "$0")/../demo" && pwd)/library.sh
export MOVE_SECONDS=0 READ_SECONDS=0
work() { "$PROGRAM" work "$@" --library "$library" --drive d1=L8 --drive d2=L8 --until-done 2> log; }

echo "A large file lands whole."
mkdir -p tapes/BIGL8
head -c 1000000 /dev/urandom > tapes/BIGL8/1
truncate -s 300000000 tapes/BIGL8/1
echo 'BIGL8 1 300000000' | "$PROGRAM" ask big > /dev/null
work big --space 300M
cmp tapes/BIGL8/1 big/files/BIGL8.1
rm -r big

echo "A thousand requests, in no order, take one load and one pass for each cartridge."
for tape in $(seq 20); do
  mkdir tapes/T${tape}L8
  for position in $(seq 50); do
    printf x > tapes/T${tape}L8/$position
    echo "T${tape}L8 $position 1"
  done
done | shuf | "$PROGRAM" ask spool > /dev/null
work spool --space 1G --change-time 1s
[ "$(ls spool/files | wc -l)" = 1000 ]
[ "$(grep -c ': load ' log)" = 20 ]
for tape in $(seq 20); do sed -n "s/.*: read T${tape}L8\.//p" log | sort -nc; done

echo "A drive that fails every read goes down by itself, and the others read all of its files."
for file in tapes/T*/*; do touch $file.bad-on-d1; done
rm spool/files/*
for tape in $(seq 8); do seq 50 | sed "s/.*/T${tape}L8 & 1/"; done | "$PROGRAM" ask spool > /dev/null
work spool --space 1G --change-time 1s --drive d3=L8 --drive d4=L8
[ "$(ls spool/files | wc -l)" = 400 ]
[ "$(grep -c 'd1 is down: 3 strikes' log)" = 1 ]
[ "$(sed -n '/d1 is down/,$p' log | grep -cE '^d1: (load|read) [A-Z0-9.]+$')" = 0 ]

echo "Wrong sizes are corrected while their reads fail. Each file is reported or cancelled, not both."
rm -r spool
for tape in $(seq 10); do seq 50 | sed "s/.*/T${tape}L8 & 2/"; done | "$PROGRAM" ask spool > names
"$PROGRAM" work spool --library "$library" --drive d2=L8 --drive d3=L8 --space 1G \
  --change-time 10ms --rewind-time 10ms 2> log &
worker=$!
trap 'kill -KILL $worker' EXIT
shuf names | while read -r name; do
  echo "$name" | "$PROGRAM" cancel spool >> cancelled 2>> refused || continue
  echo "${name%.*} ${name#*.} 1" | "$PROGRAM" ask spool > /dev/null
done
kill -TERM $worker
wait $worker
trap - EXIT
for name in $(cat cancelled); do
  if [ -e spool/files/$name ]; then
    [ ! -e spool/failed/$name ]
  else
    [ "$(cat spool/failed/$name)" = 'it was cancelled' ]
  fi
done
work spool --space 1G --change-time 10ms --rewind-time 10ms --drive d3=L8
[ "$(ls spool/files)" = "$(sort cancelled)" ]
[ "$( (ls spool/failed; cat cancelled) | sort)" = "$(sort names)" ]
[ "$(grep -vc 'not waiting' refused)" = 0 ]

echo "A start that fails every load reports the backlog, and README.md's command asks for it again."
rm -r spool
for tape in $(seq 10); do seq 20 | sed "s/.*/T${tape}L8 & 1/"; done | "$PROGRAM" ask spool > names
(export TAPES=tapes/BIGL8; work spool --space 1G --change-time 10ms)
[ "$(ls spool/failed)" = "$(sort names)" ]
echo 'T1L8 21 1' | "$PROGRAM" ask spool | "$PROGRAM" cancel spool > /dev/null
find spool/failed -type f -name '[A-Z0-9]*[0-9]' -exec head -qn 1 {} + |
  grep -vx 'it was cancelled' | "$PROGRAM" ask spool > /dev/null
work spool --space 1G --change-time 10ms --rewind-time 10ms
[ "$(ls spool/files)" = "$(sort names)" ]
[ "$(ls spool/failed)" = T1L8.21 ]

echo "A chain of a thousand folders under files/ holds up no request."
rm -r spool
mkdir -p spool/files
(cd spool/files; mkdir -p "$(seq -f 'run_%06g' 1000 | tr '\n' /)")
timeout 60 "$PROGRAM" work spool --library "$library" --drive d3=L8 --space 1G 2> log &
worker=$!
trap 'kill $worker' EXIT
for position in 1 2; do
  echo "T1L8 $position 1" | "$PROGRAM" ask spool > /dev/null
  timeout 10 sh -c "until [ -e spool/files/T1L8.$position ]; do sleep 0.1; done"
done
kill -TERM $worker
wait $worker
trap - EXIT
rm -r spool
