#!/bin/sh
# Runs the built program, $PROGRAM, on large inputs. Each scene has a folder of its own, and makes
# the tapes that it needs, so that none depends on another.
. "$(dirname "$0")/helpers.sh"
top=$PWD
d1_and_d2='--drive d1=L8 --drive d2=L8'
no_delays='--change-time 10ms --rewind-time 10ms'

scene() {
  echo "$1"
  cd "$top"
  rm -rf scene
  mkdir scene
  cd scene
}

# Makes that many tapes, from T1L8 up, each with 50 files of one byte.
make_tapes() {
  for tape in $(seq "$1"); do
    mkdir -p tapes/T${tape}L8
    for position in $(seq 50); do printf x > tapes/T${tape}L8/$position; done
  done
}

make_d1_fail_every_read() { for file in tapes/T*/*; do : > $file.bad-on-d1; done; }

# requests TAPES FILES SIZE prints a line for each of the first files on each of the first tapes.
requests() { for tape in $(seq "$1"); do seq "$2" | sed "s/.*/T${tape}L8 & $3/"; done; }

scene "A large file lands whole."
mkdir -p tapes/BIGL8
head -c 1000000 /dev/urandom > tapes/BIGL8/1
truncate -s 300000000 tapes/BIGL8/1
echo 'BIGL8 1 300000000' | "$PROGRAM" ask spool > /dev/null
work_until_done $d1_and_d2 --space 300M
cmp tapes/BIGL8/1 spool/files/BIGL8.1

scene "A thousand requests, in no order, take one load and one pass for each cartridge."
make_tapes 20
requests 20 50 1 | shuf | "$PROGRAM" ask spool > /dev/null
work_until_done $d1_and_d2 --space 1G --change-time 1s
[ "$(ls spool/files | wc -l)" = 1000 ]
[ "$(grep -c ': load ' log)" = 20 ]
for tape in $(seq 20); do sed -n "s/.*: read T${tape}L8\.//p" log | sort -nc; done

scene "A drive that fails every read goes down by itself, and the others read all of its files."
make_tapes 8
make_d1_fail_every_read
requests 8 50 1 | "$PROGRAM" ask spool > /dev/null
work_until_done --drive d3=L8 --drive d4=L8 $d1_and_d2 --space 1G --change-time 1s
[ "$(ls spool/files | wc -l)" = 400 ]
[ "$(grep -c 'd1 is down: 3 strikes' log)" = 1 ]
[ "$(sed -n '/d1 is down/,$p' log | grep -cE '^d1: (load|read) [A-Z0-9.]+$')" = 0 ]

scene "Wrong sizes are corrected while reads fail. Each file is reported or cancelled, not both."
make_tapes 10
make_d1_fail_every_read  # Only the second run has d1.
requests 10 50 2 | "$PROGRAM" ask spool > names
start_worker --drive d2=L8 --drive d3=L8 --space 1G $no_delays
shuf names | while read -r name; do
  echo "$name" | "$PROGRAM" cancel spool >> cancelled 2>> refused || continue
  echo "${name%.*} ${name#*.} 1" | "$PROGRAM" ask spool > /dev/null
done
drain_worker
for name in $(cat cancelled); do
  if [ -e spool/files/$name ]; then
    [ ! -e spool/failed/$name ]
  else
    [ "$(cat spool/failed/$name)" = 'it was cancelled' ]
  fi
done
work_until_done --drive d3=L8 $d1_and_d2 --space 1G $no_delays
[ "$(ls spool/files)" = "$(sort cancelled)" ]
[ "$( (ls spool/failed; cat cancelled) | sort)" = "$(sort names)" ]
[ "$(grep -vc 'not waiting' refused)" = 0 ]

scene "A start that fails every load reports the backlog, and README.md's command asks again."
mkdir tapes  # It has no cartridges yet.
requests 10 20 1 | "$PROGRAM" ask spool > names
work_until_done $d1_and_d2 --space 1G --change-time 10ms
[ "$(ls spool/failed)" = "$(sort names)" ]
echo 'T1L8 21 1' | "$PROGRAM" ask spool | "$PROGRAM" cancel spool > /dev/null
find spool/failed -type f -name '[A-Z0-9]*[0-9]' -exec head -qn 1 {} + |
  grep -vx 'it was cancelled' | "$PROGRAM" ask spool > /dev/null
make_tapes 10
make_d1_fail_every_read  # The new requests get their retries as usual.
work_until_done $d1_and_d2 --space 1G $no_delays
[ "$(ls spool/files)" = "$(sort names)" ]
[ "$(ls spool/failed)" = T1L8.21 ]

scene "A chain of a thousand folders under files/ holds up no request."
make_tapes 1
mkdir -p spool/files
(cd spool/files; mkdir -p "$(seq -f 'run_%06g' 1000 | tr '\n' /)")
patience=10
start_worker --drive d1=L8 --space 1G
for position in 1 2; do
  echo "T1L8 $position 1" | "$PROGRAM" ask spool > /dev/null
  wait_until [ -e spool/files/T1L8.$position ]
done
kill -TERM $worker
wait_for_log stopped
await_worker
rm -r spool
