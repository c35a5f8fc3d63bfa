#!/bin/sh
# Tries the built program, $PROGRAM, with real processes, signals and files.
# The scenes are one story, so each goes on with the spool and the tapes that the last one left.
. "$(dirname "$0")/helpers.sh"
MOVE_SECONDS=0.05
both_drives='--drive d1=L8 --drive d2=L7,L8 --change-time 100ms --rewind-time 50ms'

expect_empty_drives() { [ ! -e tapes/in-d1 ] && [ ! -e tapes/in-d2 ]; }

mkdir -p tapes/AL8 tapes/BL7 tapes/CL8
for file in AL8/1 AL8/2 AL8/3 BL7/1 CL8/1 CL8/2 CL8/3; do
  head -c 300000 /dev/urandom > tapes/$file
done

echo "Files land whole, and a failed read goes to the other drive."
touch tapes/AL8/2.bad-on-d1 tapes/AL8/3.bad-on-d1 tapes/AL8/3.bad-on-d2
printf '%s 300000\n' 'AL8 3' 'AL8 2' 'AL8 1' 'BL7 1' 'GONEL8 1' | "$PROGRAM" ask spool > /dev/null
work_until_done $both_drives --space 1G
for file in AL8/1 AL8/2 BL7/1; do cmp tapes/$file spool/files/$(echo $file | tr / .); done
[ "$(grep -c 'media error' spool/failed/AL8.3)" = 2 ]
[ "$(grep -c 'no such cartridge' spool/failed/GONEL8.1)" = 2 ]
[ -z "$(ls spool/waiting)$(ls spool/partial)" ]
expect_empty_drives

echo "A drain finishes the running read, and leaves the rest on record."
rm spool/files/*
printf '%s 300000\n' 'CL8 1' 'CL8 2' 'CL8 3' | "$PROGRAM" ask spool > /dev/null
READ_SECONDS=3
start_worker $both_drives --space 1G
wait_for_log 'read CL8.1'
drain_worker
cmp tapes/CL8/1 spool/files/CL8.1
[ "$(ls spool/waiting | tr '\n' ' ')" = 'CL8.2 CL8.3 ' ]
expect_empty_drives

echo "A kill in the middle of a read loses nothing, and reads wait for disk space."
start_worker $both_drives --space 1G
wait_for_log 'read CL8.2'
kill_worker
mkdir spool/files/mine
mv spool/files/CL8.1 spool/files/mine
READ_SECONDS=0
start_worker $both_drives --space 899999 --until-done
wait_for_log 'read CL8.3 is waiting for disk space'
rm spool/files/mine/CL8.1
await_worker
cmp tapes/CL8/2 spool/files/CL8.2
cmp tapes/CL8/3 spool/files/CL8.3
expect_empty_drives

echo "A drive is taken out of a running worker for a repair, and put back."
rm spool/files/CL8.*
start_worker $both_drives --space 1G
wait_for_log 'd2: unload'
[ "$("$PROGRAM" down spool d2)" = 'd2 is down' ]
wait_for_log 'd2 is down'
echo 'BL7 1 300000' | "$PROGRAM" ask spool > /dev/null
wait_for_log 'BL7.1 is held: its drives are down'
echo TESTL8 > tapes/in-d2
[ "$("$PROGRAM" up spool d2)" = 'd2 is up' ]
wait_for_log 'BL7.1 has landed'

echo "A tape that's left in a dead drive is held until it has been taken out by hand."
kill_worker
rm spool/files/BL7.1
start_worker --drive d1=L7,L8 --space 1G
wait_for_log 'd1: unload'
echo 'BL7 1 300000' | "$PROGRAM" ask spool > /dev/null
wait_for_log 'BL7.1 is held: its cartridge is in d2'
[ "$("$PROGRAM" drives spool | tr '\n' ,)" = 'd1 up -,d2 absent BL7,' ]
rm tapes/in-d2
[ "$("$PROGRAM" emptied spool d2)" = 'd2 is empty' ]
wait_for_log 'BL7.1 has landed'
drain_worker
cmp tapes/BL7/1 spool/files/BL7.1
expect_empty_drives

echo "A mistyped size is corrected while it's being read, and damaged records are cancelled."
echo 'CL8 1 30000' | "$PROGRAM" ask spool > /dev/null
mkdir -p spool/waiting/DL8.1/inside
mkfifo spool/waiting/DL8.2
ln -s / spool/waiting/DL8.3
READ_SECONDS=3
start_worker $both_drives --space 1G --until-done
wait_for_log 'read CL8.1'
kill -STOP $worker  # Otherwise it could find nothing waiting between the two commands.
[ "$(ls spool/waiting | "$PROGRAM" cancel spool | tr '\n' ' ')" = 'CL8.1 DL8.1 DL8.2 DL8.3 ' ]
echo 'CL8 1 300000' | "$PROGRAM" ask spool > /dev/null
kill -CONT $worker
await_worker
cmp tapes/CL8/1 spool/files/CL8.1
[ -z "$(ls spool/waiting)$(ls spool/partial)$(ls spool/cancelled)" ]
expect_empty_drives
