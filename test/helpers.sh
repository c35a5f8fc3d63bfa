# What the scripts in test/ and slow/ share. They run the built program, $PROGRAM, on the folder
# spool, with one worker at a time. Its log is the file log, whose end is shown if a script fails.
set -e
library=$(cd "$(dirname "$0")/../demo" && pwd)/library.sh
export MOVE_SECONDS=0 READ_SECONDS=0
patience=60  # The seconds that `wait_until` allows.
worker=

clean_up() {
  code=$?
  [ -z "$worker" ] || kill -KILL $worker || true
  if [ $code != 0 ] && [ -f log ]; then tail -n 100 log; fi
}
trap clean_up EXIT

# Takes the options of `work`, apart from --library.
start_worker() {
  [ -p log ] || : > log  # So that nobody finds the last worker's lines. A pipe has none.
  "$PROGRAM" work spool --library "$library" "$@" 2> log &
  worker=$!
}

# Fails unless the worker exits with 0.
await_worker() {
  status=0
  wait $worker || status=$?
  worker=
  return $status
}

drain_worker() {
  kill -TERM $worker
  await_worker
}

kill_worker() {
  kill -KILL $worker
  await_worker 2> /dev/null || true
}

work_until_done() {
  start_worker --until-done "$@"
  await_worker
}

# Runs the command again and again, until it succeeds.
wait_until() {
  for _ in $(seq $((patience * 10))); do
    if "$@"; then return; fi
    sleep 0.1
  done
  echo "this never came true: $*"
  exit 1
}

wait_for_log() { wait_until grep -qsF "$1" log; }
