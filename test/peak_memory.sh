#!/bin/sh
# Runs each case of tests/optimized/peak_memory.stet, on all cores and on one. To draw more runs
# than usual, give a number of rounds. Each round goes through the tables below with new seeds.
set -e
stet build tests/optimized/peak_memory.stet -o tmp/test_peak_memory

rounds=${1:-1}
status=0

# Each process has its own peak, so the two can run side by side.
check() {
  echo "$*"
  STET_CORES=1 tmp/test_peak_memory "$@" &
  tmp/test_peak_memory "$@" || status=1
  wait $! || status=1
}

# Takes a case and a list of seeds.
check_seeds() {
  for round in $(seq 0 $((rounds - 1))); do
    for seed in $2; do check $1 $((seed + 100 * round)); done
  done
}

packs() { check_seeds "pack $1" "$2"; }

builds() {
  check_seeds "build $1 even" "$2"
  check_seeds "build $1 mixed" "$3"
  check_seeds "build $1 tiny" "$4"
}

check pack below_1000
check pack below_8
check pack quiet_channels
check build below_8
check build below_1024

# tests/optimized/shapes.stet says what each kind and each cut is.
#      kind              seeds
packs  no_peaks          "4 8 12 16 20 24 28 32 36"
packs  scattered         "5 9 17 21 29 33"
packs  scattered_graded  "1 13 25"
packs  tying             "2 6 14 18 26 30 42"
packs  tying_graded      "10 22 34"
packs  bunched           "3 11 15 23 27 35"
packs  bunched_graded    "7 19 31"

#      kind              even               mixed   tiny
builds flat              "9 12 18 24 27 33" "6 36"  "30"
builds one_enormous      "3 39"             "21"    "15"
builds no_peaks          "4 8 28 32"        "16"    "20"
builds scattered         "17 29"            "41"    "5"
builds scattered_graded  "13"               "1"     "25"
builds tying             "2 14"             "26"    "50"
builds tying_graded      "22 34"            "46"    "10"
builds bunched           "23"               "11"    "35"
builds bunched_graded    "7 19"             "31"    "55"

exit $status
