#!/bin/sh
# Tries the built program, $PROGRAM, on real files and the real clock. It runs in an empty folder.
set -eu

# A run in the wrong folder leaves nothing there.
"$PROGRAM" issue 2>&1 | grep -q 'agreements.txt: no such file or folder'
test ! -e issued

cat > agreements.txt <<END
firm Northwind
currency EUR
customer acme Acme Ltd
  agreement web monthly
    2020-01-31 start Basic at 31
    2020-04-30 cancel
END

"$PROGRAM" preview > preview
grep -q 'web, 2020-03-31 to 2020-04-29' preview
grep -q 'Would issue 1 invoice for EUR 93.00' preview

# Several runs at once issue one invoice between them.
for run in 1 2 3 4; do "$PROGRAM" issue --allow-old > "run$run" & done
wait
test "$(cat run? | grep -c '^Issued 1 invoice')" = 1
test "$(cat run? | grep -c '^Nothing to issue')" = 3
test "$(ls issued)" = INV-000001.txt
grep -q 'Total due  *EUR 93.00' issued/INV-000001.txt
