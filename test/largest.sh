#!/bin/sh
# Sends the built server the largest uploads that it allows, kills it, and reads them back.
# Then it sends many at once.
# PROGRAM is the server, and PORT and URL are where it should listen.
set -e
export ADMIN_NAME=admin ADMIN_PASSWORD='a long password'

start() {
  "$PROGRAM" >>server.log 2>&1 &
  server=$!
  curl -fs -o /dev/null --retry 60 --retry-delay 1 --retry-connrefused "$URL/healthz"
}

# Usage: call STATUS TOKEN PATH [CURL OPTIONS]. The body is left in the file `reply`.
call() {
  wanted=$1 token=$2 path=$3
  shift 3
  got=$(curl -s -o reply -w '%{http_code} %{time_total}' -H "Authorization: Bearer $token" "$@" "$URL$path")
  echo "$path: $got s"
  [ "${got% *}" = "$wanted" ] || { head -c 500 reply; tail -n 5 server.log; exit 1; }
}

field() { grep -o "\"$1\":\"*[^\",}]*" reply | head -n 1 | sed 's/^[^:]*:"*//'; }
count() { grep -o "$1" reply | wc -l; }
same() { [ "$1" -eq "$2" ] || { echo "got $1, and not $2"; exit 1; }; }

trap 'kill -9 $server 2>/dev/null || true' EXIT
start
curl -fs -o reply "$URL/login" -d "name=$ADMIN_NAME" -d "password=$ADMIN_PASSWORD"
manager=$(field token)
call 201 "$manager" /broadcasters -H 'Content-Type: application/json' -d '{"name":"Arte"}'
call 201 "$manager" "/broadcasters/$(field id)/keys" -H 'Content-Type: application/json' -d '{"label":"a"}'
script=$(field key)
call 201 "$manager" /broadcasters -H 'Content-Type: application/json' -d '{"name":"ZDF"}'
rival=$(field id)

# Usage: term_sheet TITLES. Spreads 5,000 exclusive grants, each for its own territories, over the titles.
term_sheet() {
  awk -v titles="$1" 'BEGIN {
    print "title,territories,media,start,end,exclusive"
    for (i = 0; i < 5000; i++)
      printf "Film %d of %d,A%d;B%d,tv;svod,2027-01-01,2028-01-01,yes\n", i % titles, titles, i, i
  }'
}

head -c $((49 * 1024 * 1024)) /dev/urandom >signed.pdf
echo signed >small.pdf
term_sheet 1000 >library.csv
term_sheet 1 >one_title.csv
call 201 "$manager" /contracts -F contract=@signed.pdf -F terms=@library.csv
contract=$(field id)
call 201 "$manager" /contracts -F contract=@small.pdf -F terms=@one_title.csv -F "licensee=$rival"
one_title=$(field id)
call 409 "$manager" /contracts -F contract=@small.pdf -F terms=@library.csv
same "$(count with_contract)" 5000

# Usage: report DATE. Makes 100,000 rows, which come close to the limit of 20 MiB.
report() {
  awk -v date="$1" 'BEGIN {
    print "title,territory,medium,air_date,note"
    for (i = 0; i < 100000; i++) printf "Film %d of 1000,A%d,tv,%s,%0170d\n", i % 1000, i % 5000, date, i
  }'
}

report 2027-12-31 >in_time.csv
report 2028-01-01 >late.csv
call 201 "$script" /reports -F report=@in_time.csv
same "$(field accepted)" 100000
in_time=$(field id)
call 201 "$script" /reports -F report=@late.csv
same "$(field rejected)" 100000
late=$(field id)
call 409 "$script" /reports -F report=@in_time.csv -F "replaces=$late"
call 201 "$script" /reports -F report=@in_time.csv -F "replaces=$in_time"
same "$(field accepted)" 100000

# Long titles take the most room in the store.
long_title=$(printf '%0188d' 7)
printf 'title,territories,media,start,end,exclusive\n%s,FR,tv,2027-01-01,2028-01-01,no\n' "$long_title" >long.csv
call 201 "$manager" /contracts -F contract=@small.pdf -F terms=@long.csv
{ echo title,territory,medium,air_date; yes "$long_title,FR,tv,2027-03-01" | head -n 100000; } >long.csv
call 201 "$script" /reports -F report=@long.csv
same "$(field accepted)" 100000

kill -9 $server
wait $server || true
start
call 200 "$manager" "/contracts/$contract"
same "$(count '"line"')" 5000
call 200 "$manager" "/contracts/$contract/document"
cmp reply signed.pdf
call 200 "$manager" "/grants?title=film+999+of"
same "$(count '"line"')" 5
call 200 "$manager" "/reports/$in_time/accepted.csv"
same "$(count "$contract")" 100000
call 200 "$manager" "/reports/$late/rejected.csv"
same "$(count outside_window)" 100000

# Usage: move_end STATUS CONTRACT END. Moves the last of the contract's 5,000 grants.
move_end() {
  call "$1" "$manager" "/contracts/$2/grants/5001/end" -X PUT -H 'Content-Type: application/json' -d "{\"end\":\"$3\"}"
}

move_end 409 "$contract" 2027-12-31
move_end 200 "$one_title" 2029-01-01
same "$(count '"line"')" 5000
same "$(count end_history)" 1

# Once the contract is a rival's, every row under it is a breach, whatever its verdict.
call 200 "$manager" "/contracts/$contract/licensee" -X PUT -H 'Content-Type: application/json' -d "{\"licensee\":\"$rival\"}"
same "$(count '"line"')" 5000
call 200 "$manager" "/reports/$in_time/breaches.csv"
same "$(count ",accepted,$contract,")" 100000
report 2027-12-30 >breaching.csv
call 201 "$script" /reports -F report=@breaching.csv
call 200 "$manager" "/reports/$(field id)/breaches.csv"
same "$(count ",rejected,$contract,")" 100000
call 200 "$manager" "/grants?licensee=$rival&title=film+999+of"
same "$(count '"line"')" 5

kill $server
wait $server

# A report takes far more memory while it's judged than it took to send, so these don't all fit.
export STET_MEMORY=1G
start
printf 'title,territories,media,start,end,exclusive\nA,FR,tv,2027-01-01,2028-01-01,no\n' >short.csv
call 201 "$manager" /contracts -F contract=@small.pdf -F terms=@short.csv
{ echo title,territory,medium,air_date; yes A,FR,tv,2027-03-01 | head -n 100000; } >short.csv
(
  for _ in $(seq 50); do
    curl -s -o /dev/null -w '%{http_code}\n' -H "Authorization: Bearer $script" -F report=@short.csv "$URL/reports" &
  done
  wait
) >>statuses
sort statuses | uniq -c
same "$(grep -c 201 statuses)" 1
same "$(grep -c 200 statuses)" 49

kill $server
wait $server
