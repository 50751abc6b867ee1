#!/bin/sh
# Sends the built server the largest uploads that it allows, kills it, and reads them back.
# Then it sends many at once.
set -e
. "$(dirname "$0")/helpers.sh"
export ADMIN_NAME=admin ADMIN_PASSWORD='a long password'

count() { grep -o "$1" reply | wc -l | tr -d ' '; }

start
log_in
send_json 201 POST /broadcasters '{"name":"Arte"}'
add_key "$(field id)"
send_json 201 POST /broadcasters '{"name":"ZDF"}'
rival=$(field id)

# Usage: term_sheet TITLES. Spreads 5,000 exclusive grants, each for its own territories, over the titles.
term_sheet() {
  awk -v titles="$1" 'BEGIN {
    print "title,territories,media,start,end,exclusive"
    for (i = 0; i < 5000; i++)
      printf "Film %d of %d,A%d;B%d,tv;svod,2027-01-01,2028-01-01,yes\n", i % titles, titles, i, i
  }'
}

head -c $((49 * 1024 * 1024)) /dev/urandom >signed.pdf
echo signed >small.pdf
term_sheet 1000 >library.csv
term_sheet 1 >one_title.csv
call 201 "$manager" /contracts -F contract=@signed.pdf -F terms=@library.csv
contract=$(field id)
call 201 "$manager" /contracts -F contract=@small.pdf -F terms=@one_title.csv -F "licensee=$rival"
one_title=$(field id)
call 409 "$manager" /contracts -F contract=@small.pdf -F terms=@library.csv
same "$(count with_contract)" 5000

# Usage: report DATE. Makes 100,000 rows, which come close to the limit of 20 MiB.
report() {
  awk -v date="$1" 'BEGIN {
    print "title,territory,medium,air_date,note"
    for (i = 0; i < 100000; i++) printf "Film %d of 1000,A%d,tv,%s,%0170d\n", i % 1000, i % 5000, date, i
  }'
}

report 2027-12-31 >in_time.csv
report 2028-01-01 >late.csv
call 201 "$script" /reports -F report=@in_time.csv
same "$(field accepted)" 100000
in_time=$(field id)
call 201 "$script" /reports -F report=@late.csv
same "$(field rejected)" 100000
late=$(field id)
call 409 "$script" /reports -F report=@in_time.csv -F "replaces=$late"
call 201 "$script" /reports -F report=@in_time.csv -F "replaces=$in_time"
same "$(field accepted)" 100000

# Long titles take the most room in the store.
long_title=$(printf '%0188d' 7)
printf 'title,territories,media,start,end,exclusive\n%s,FR,tv,2027-01-01,2028-01-01,no\n' "$long_title" >long.csv
call 201 "$manager" /contracts -F contract=@small.pdf -F terms=@long.csv
{ echo title,territory,medium,air_date; yes "$long_title,FR,tv,2027-03-01" | head -n 100000; } >long.csv
call 201 "$script" /reports -F report=@long.csv
same "$(field accepted)" 100000

crash
start
call 200 "$manager" "/contracts/$contract"
same "$(count '"line"')" 5000
call 200 "$manager" "/contracts/$contract/document"
cmp reply signed.pdf
call 200 "$manager" "/grants?title=film+999+of"
same "$(count '"line"')" 5
call 200 "$manager" "/reports/$in_time/accepted.csv"
same "$(count "$contract")" 100000
call 200 "$manager" "/reports/$late/rejected.csv"
same "$(count outside_window)" 100000

# Line 5001 has the last of each contract's 5,000 grants.
move_end 409 "$contract" 5001 2027-12-31
move_end 200 "$one_title" 5001 2029-01-01
same "$(count '"line"')" 5000
same "$(count end_history)" 1

# Once the contract is a rival's, every row under it is a breach, whatever its verdict.
name_licensee "$contract" "$rival"
same "$(count '"line"')" 5000
call 200 "$manager" "/reports/$in_time/breaches.csv"
same "$(count ",accepted,$contract,")" 100000
report 2027-12-30 >breaching.csv
call 201 "$script" /reports -F report=@breaching.csv
call 200 "$manager" "/reports/$(field id)/breaches.csv"
same "$(count ",rejected,$contract,")" 100000
call 200 "$manager" "/grants?licensee=$rival&title=film+999+of"
same "$(count '"line"')" 5

stop

# A report takes far more memory while it's judged than it took to send, so these don't all fit.
export STET_MEMORY=1G
start
printf 'title,territories,media,start,end,exclusive\nA,FR,tv,2027-01-01,2028-01-01,no\n' >short.csv
call 201 "$manager" /contracts -F contract=@small.pdf -F terms=@short.csv
{ echo title,territory,medium,air_date; yes A,FR,tv,2027-03-01 | head -n 100000; } >short.csv
(
  for _ in $(seq 50); do
    curl -s -o /dev/null -w '%{http_code}\n' -H "Authorization: Bearer $script" -F report=@short.csv "$URL/reports" &
  done
  wait
) >>statuses
sort statuses | uniq -c
same "$(grep -c 201 statuses)" 1
same "$(grep -c 200 statuses)" 49

stop
