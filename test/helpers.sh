# The scripts in this folder share these.

# wait_for TEST...: waits up to 30 seconds for the test to pass, which is less than a scan's interval.
wait_for() {
  for _ in $(seq 300); do
    if "$@"; then return; fi
    sleep 0.1
  done
  echo "still not true: $*"
  if [ -e log ]; then cat log; fi
  exit 1
}
