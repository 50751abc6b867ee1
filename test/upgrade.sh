#!/bin/sh
# Starts the built server on a store that an earlier build wrote. old_store/make.sh says what's in it.
# PROGRAM is the server, and PORT and URL are where it should listen.
set -e
old=$(dirname "$0")/old_store

start() {
  "$PROGRAM" >>server.log 2>&1 &
  server=$!
  curl -fs -o /dev/null --retry 60 --retry-delay 1 --retry-connrefused "$URL/healthz"
}

# Usage: call STATUS TOKEN PATH [CURL OPTIONS]. The body is left in the file `reply`.
call() {
  wanted=$1 token=$2 path=$3
  shift 3
  got=$(curl -s -o reply -w '%{http_code}' -H "Authorization: Bearer $token" "$@" "$URL$path")
  echo "$path: $got"
  [ "$got" = "$wanted" ] || { head -c 500 reply; tail -n 5 server.log; exit 1; }
}

field() { grep -o "\"$1\":\"*[^\",}]*" reply | head -n 1 | sed 's/^[^:]*:"*//'; }
same() { [ "$1" = "$2" ] || { echo "got $1, and not $2"; exit 1; }; }

# Usage: contract STATUS TITLE TERRITORY MEDIUM
contract() {
  printf 'title,territories,media,start,end,exclusive\n%s,%s,%s,2027-01-01,2028-01-01,yes\n' "$2" "$3" "$4" >terms.csv
  call "$1" "$manager" /contracts -F "contract=@$0" -F terms=@terms.csv
}

# A contract now shows its history of licensees too, which is empty.
check_old_replies() {
  for saved in "$old"/replies/*; do
    call 200 "$manager" "/$(basename "$saved" | tr + /)"
    sed 's/,"grants":/,"licensee_history":[]&/' "$saved" | cmp reply -
  done
}

trap 'kill -9 $server 2>/dev/null || true' EXIT
tar -xzf "$old/data.tar.gz"
start
curl -fs -o reply "$URL/login" -d name=admin -d 'password=a long password'
manager=$(field token)
check_old_replies

# The two grants that now collide both stay, and keep out a third.
call 200 "$manager" "/grants?title=ocean's"
same "$(grep -o '"title":"[^"]*"' reply | tr '\n' ' ')" "\"title\":\"Ocean's Eleven\" \"title\":\"Ocean’s Eleven\" "
contract 409 "Ocean's Eleven" FR tv
contract 409 "Ocean’s Eleven" FR tv
contract 201 "Ocean’s Eleven" DE tv

# "IT；DE" and "tv，svod" were each stored as one name.
contract 409 IŞIK IT tv
contract 409 IŞIK DE svod
contract 409 IŞIK "Côte d‘Ivoire" tv
contract 201 IŞIK FR tv

# The old report's file is still a repeat.
call 200 "$manager" /reports
report=$(field id)
call 201 "$manager" "/broadcasters/$(field broadcaster)/keys" -H 'Content-Type: application/json' -d '{"label":"b"}'
script=$(field key)
call 200 "$script" /reports -F "report=@$old/report.csv"
cmp reply "$old/replies/reports+$report"

kill -9 $server
wait $server || true
start
check_old_replies
contract 409 "Ocean's Eleven" DE tv

# As its own replacement, that file is judged the new way.
call 201 "$script" /reports -F "report=@$old/report.csv" -F "replaces=$report"
same "$(field accepted)" 3
call 200 "$manager" "/reports/$report/accepted.csv"
cmp reply "$old/replies/reports+$report+accepted.csv"

kill $server
wait $server
