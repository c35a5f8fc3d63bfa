#!/bin/sh
# Cancels a request, and takes a drive down, while the worker is behind with long lists of
# cancellations. It takes minutes, so the gate doesn't run it. Run it in an empty folder, with the
# built program's path in PROGRAM.
. "$(dirname "$0")/../test/helpers.sh"
patience=900
library=$PWD/library

cat > library <<'END'
#!/bin/sh
echo "$*" >> jobs
case $* in
  'load a AL8') until [ -e fail ]; do sleep 0.1; done; exit 1 ;;
  read*) printf x ;;
esac
END
chmod +x library

# Runs the command on four parts of the list at once.
in_four() {
  split -n l/4 "$2" "$2."
  ls "$2".* | xargs -n 1 -P 4 "$PROGRAM" "$1" spool > /dev/null
}

printf 'CL7 0 1\nDL6 0 1\n' | "$PROGRAM" ask spool > /dev/null
seq 40000 | sed 's/.*/AL8 & 1/' > asks
for tape in XL9 YL9; do
  seq 100000 | sed "s/.*/$tape & 1/" >> asks
  seq 100000 | sed "s/^/$tape./" > $tape
done
in_four ask asks

start_worker --space 1G --overdue 1s --drive t=L7 --drive u=L6 --drive a=L8
wait_for_log 'CL7.0 has landed'
wait_for_log 'DL6.0 has landed'
touch fail
wait_for_log 'a: load AL8 failed'
sleep 1
printf 'CL7 1 1\nDL6 1 1\n' | "$PROGRAM" ask spool > /dev/null
in_four cancel XL9
wait_for_log 'is cancelled'
in_four cancel YL9 &
wait_until grep -q '^YL9.* is cancelled' log
echo CL7.1 | "$PROGRAM" cancel spool > /dev/null || true  # It may have been read already.
"$PROGRAM" down spool u > /dev/null
sleep 1.2
cp jobs in_time
wait $!
wait_for_log 'u is down'
sleep 2
drain_worker
[ "$(grep -v unload jobs)" = "$(grep -v unload in_time)" ]
[ "$(grep -c '^[XY]L9.* is cancelled' log)" = 200000 ]
