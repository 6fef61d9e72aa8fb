#!/bin/sh
# Checks that the answers of the built program, $PROGRAM, don't depend on the number of cores.
set -eu

same_on_any_cores() {
  "$PROGRAM" "$@" > expected
  cat expected >> reports
  for cores in 1 2 3 7; do
    STET_CORES=$cores "$PROGRAM" "$@" > actual
    cmp expected actual
  done
}

# Between them, these requests are won by each search that runs in parallel, and free operations
# make many recipes tie.
same_on_any_cores 3^159 --effort 10
same_on_any_cores 3^159 --effort 0 --slots 4
same_on_any_cores 3^159 --effort 3 --multiply 0
same_on_any_cores 3^2000 --effort 3 --slots 30 --square 0.8
same_on_any_cores '2^163 - 2' --effort 3 --square 0
same_on_any_cores '0xa7 * (2^256 - 1) / 255' --effort 3 --slots 3
for method in 'sliding windows' 'runs of ones' 'continued fractions' 'tuned'; do
  grep -q "^$method.*<- chosen" reports
done
if grep 'broke a rule' reports; then exit 1; fi
