#!/bin/sh
# Runs the built program, $PROGRAM, on catalogs many times the size of its memory. It runs in an empty
# folder.
set -eu
export LC_ALL=C
size=${PRODUCTS:-200000}
memory=${MEMORY:-4}

# rows EDITION STRIDE: prints the rows in an order that depends on STRIDE, a prime. In edition 2, of
# every 100 products one is gone, one is renumbered, one costs a won more and one costs 9 won.
# Edition 3 is broken: 40 more are gone, and 30 more cost 9 won, 10 of them under new codes.
# In edition 4, 40 of the 59 that are left are sold out.
rows() {
  awk -v size="$size" -v edition="$1" -v stride="$2" 'BEGIN {
    for (row = 0; row < size; row++) {
      n = (row * stride) % size; code = "P" n; price = 1000 + n
      kind = edition >= 2 ? n % 100 : -1
      if (kind == 0) continue
      if (kind == 1) code = "N" n
      if (kind == 2) price++
      if (kind == 3) price = 9
      if (edition >= 3 && kind >= 60) continue
      if (edition >= 3 && kind >= 30) price = 9
      if (edition >= 3 && kind >= 50) code = "N" n
      if (edition == 4 && kind >= 20) price = "품절"
      printf "%s\t%s\t국내산 햇사과 선물세트 %d호\t한빛농원\tM-%d\t5kg\thttps://shop.example/p/%s\n",
        code, price, n, n % 977, code
    }
  }'
}

expect() { grep -qF -- "$1" report || { echo "expected $1, but got $(cat report)"; exit 1; }; }

# upload HOUR EDITION STRIDE EXPECTED
upload() {
  rows "$2" "$3" > rows
  {
    printf '#feed\t2020-01-07T%s:00:00+09:00\n' "$1"
    printf 'code\tprice\tname\tbrand\tmodel\toption\tlink\n'
    cat rows
    printf '#end\t%d\n' "$(wc -l < rows)"
  } > inbox/mart.tsv
  "$PROGRAM" once inbox store --settle 100ms --memory "$memory" > report
  expect "$4"
}

# The catalog has just the last upload's priced rows, and the lists add up to it.
check_catalog() {
  "$PROGRAM" catalog store mart > accepted
  grep -vF 품절 rows | sort > expected
  tail -n +2 accepted | cmp - expected
  TMPDIR=$PWD "$PROGRAM" replay store/lists/mart --memory "$memory" | cmp - accepted
}

mkdir inbox
few=$((size / 100))
upload 09 1 7919 "list 1 ($size added, 0 changed, 0 renumbered, 0 removed)"
upload 10 1 104729 "no changes, $size accepted, 0 in doubt"
upload 11 2 7919 "list 2 (0 added, $few changed, $few renumbered, 0 removed)"
upload 12 2 104729 "list 3 (0 added, $few changed, 0 renumbered, $few removed)"
upload 13 3 7919 "no changes, $((99 * few)) accepted, $((70 * few)) in doubt"
upload 14 3 104729 "no changes, $((99 * few)) accepted, $((70 * few)) in doubt, $((70 * few)) held"

"$PROGRAM" holds store > report
expect "mart	2020-01-07T05:00:00.000Z	$((40 * few))	$((30 * few))	$((99 * few))"
"$PROGRAM" approve store mart 2020-01-07T14:00:00+09:00 --memory "$memory" > report
expect "list 4 (0 added, $((20 * few)) changed, $((10 * few)) renumbered, $((40 * few)) removed)"
check_catalog

upload 15 4 7919 "no changes, $((59 * few)) accepted, $((40 * few)) in doubt"
upload 16 4 104729 "list 5 (0 added, 0 changed, 0 renumbered, $((40 * few)) removed)"
check_catalog
test -z "$(ls -A store/scratch)"
