#!/bin/sh
# Tests the built program, $PROGRAM, with the Python that ships beside it.
set -eu

expect_run() {
  expected_code=$1 file=$2 text=$3
  code=0
  "$PROGRAM" islands.csv networks.csv --device-cost 100 > out 2> err || code=$?
  [ "$code" = "$expected_code" ] || { echo "expected $expected_code, got $code: $(cat err)"; exit 1; }
  grep -qF -- "$text" "$file" || { echo "expected '$text' in: $(cat "$file")"; exit 1; }
}

printf 'island,travel_cost\nJawa,500\nFlores,9000\n' > islands.csv
cat > networks.csv <<END
island,branch,network,range,devices,fixed
Jawa,Jakarta,core,10.0.0.0/16,400,yes
Flores,Ende,tellers,10.0.2.0/255.255.255.0,3,no
END
expect_run 0 out 'Total:  Rp 9,300'

if [ -w /dev/full ]; then
  code=0
  "$PROGRAM" islands.csv networks.csv --device-cost 100 > /dev/full 2> err || code=$?
  [ "$code" = 3 ] || { echo "expected 3 for lost output, got $code"; exit 1; }
  code=0
  "$PROGRAM" islands.csv networks.csv --device-cost 100 --csv > /dev/full 2> err || code=$?
  [ "$code" = 3 ] || { echo "expected 3 for a lost crews' sheet, got $code"; exit 1; }
fi

echo 'Flores,Ende,switch,10.0.3.0/24,1,yes' >> networks.csv
expect_run 1 out 'UNRESOLVED: 1 clash'

echo 'Flores,Ende,atm,10.0.4.0/0.0.0.255,1,no' >> networks.csv
expect_run 2 err 'networks.csv:5: range "10.0.4.0/0.0.0.255" has a wildcard mask'
