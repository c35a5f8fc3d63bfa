#!/bin/sh
# A pretend library, and a pattern for a real one. The file at position 7 of cartridge PH0001L8 is
# $TAPES/PH0001L8/7. An empty file 7.bad-on-d1 beside it makes drive d1 fail to read it.
set -eu
tapes=${TAPES:-tapes}
verb=$1
drive=$2
in_drive=$tapes/in-$drive

refuse() {
  echo "$1" >&2
  exit 1
}

case $verb in
  load)
    [ ! -e "$in_drive" ] || refuse "the drive isn't empty"
    [ -d "$tapes/$3" ] || refuse "there's no such cartridge"
    sleep "${MOVE_SECONDS:-1}"
    echo "$3" > "$in_drive"
    ;;
  read)
    [ "$(cat "$in_drive")" = "$3" ] || refuse "the cartridge isn't in the drive"
    [ ! -e "$tapes/$3/$4.bad-on-$drive" ] || refuse "media error"
    sleep "${READ_SECONDS:-0.2}"
    cat "$tapes/$3/$4"
    ;;
  unload)
    [ ! -e "$in_drive" ] || sleep "${MOVE_SECONDS:-1}"
    rm -f "$in_drive"
    ;;
  *) refuse "unknown job: $verb" ;;
esac
