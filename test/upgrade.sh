#!/bin/sh
# Starts the built server on stores that earlier builds wrote. Each one's make.sh says what's in it.
# PROGRAM is the server, and PORT and URL are where it should listen.
set -e

start() {
  "$PROGRAM" >>server.log 2>&1 &
  server=$!
  curl -fs -o /dev/null --retry 60 --retry-delay 1 --retry-connrefused "$URL/healthz"
}

# Usage: call STATUS TOKEN PATH [CURL OPTIONS]. The body is left in the file `reply`.
call() {
  wanted=$1 token=$2 path=$3
  shift 3
  got=$(curl -s -o reply -w '%{http_code}' -H "Authorization: Bearer $token" "$@" "$URL$path")
  echo "$path: $got"
  [ "$got" = "$wanted" ] || { head -c 500 reply; tail -n 5 server.log; exit 1; }
}

field() { grep -o "\"$1\":\"*[^\",}]*" reply | head -n 1 | sed 's/^[^:]*:"*//'; }
same() { [ "$1" = "$2" ] || { echo "got $1, and not $2"; exit 1; }; }

# Usage: contract STATUS TITLE TERRITORY MEDIUM
contract() {
  printf 'title,territories,media,start,end,exclusive\n%s,%s,%s,2027-01-01,2028-01-01,yes\n' "$2" "$3" "$4" >terms.csv
  call "$1" "$manager" /contracts -F "contract=@$0" -F terms=@terms.csv
}

# A contract from before licensees now shows its history of those too, which is empty.
check_old_replies() {
  for saved in "$old"/replies/*; do
    call 200 "$manager" "/$(basename "$saved" | tr + /)"
    sed '/"licensee_history"/!s/,"grants":/,"licensee_history":[]&/' "$saved" | cmp reply -
  done
}

# Usage: open_store FOLDER
open_store() {
  old=$(dirname "$0")/$1
  rm -rf data
  tar -xzf "$old/data.tar.gz"
  start
  curl -fs -o reply "$URL/login" -d name=admin -d 'password=a long password'
  manager=$(field token)
  check_old_replies
}

# Usage: name_licensee CONTRACT BROADCASTER
name_licensee() {
  call 200 "$manager" "/contracts/$1/licensee" -X PUT -H 'Content-Type: application/json' -d "{\"licensee\":\"$2\"}"
}

# Usage: move_end STATUS CONTRACT LINE END
move_end() {
  call "$1" "$manager" "/contracts/$2/grants/$3/end" -X PUT -H 'Content-Type: application/json' -d "{\"end\":\"$4\"}"
}

# Usage: breaches REPORT ROWS
breaches() {
  call 200 "$manager" "/reports/$1/breaches.csv"
  same "$(sed 1d reply | tr -d '\r')" "$2"
}

trap 'kill -9 $server 2>/dev/null || true' EXIT
open_store old_store

# The two grants that now collide both stay, and keep out a third.
call 200 "$manager" "/grants?title=ocean's"
same "$(grep -o '"title":"[^"]*"' reply | tr '\n' ' ')" "\"title\":\"Ocean's Eleven\" \"title\":\"Ocean’s Eleven\" "
contract 409 "Ocean's Eleven" FR tv
contract 409 "Ocean’s Eleven" FR tv
contract 201 "Ocean’s Eleven" DE tv

# "IT；DE" and "tv，svod" were each stored as one name.
contract 409 IŞIK IT tv
contract 409 IŞIK DE svod
contract 409 IŞIK "Côte d‘Ivoire" tv
contract 201 IŞIK FR tv

# The old report's file is still a repeat.
call 200 "$manager" /reports
report=$(field id)
call 201 "$manager" "/broadcasters/$(field broadcaster)/keys" -H 'Content-Type: application/json' -d '{"label":"b"}'
script=$(field key)
call 200 "$script" /reports -F "report=@$old/report.csv"
cmp reply "$old/replies/reports+$report"

kill -9 $server
wait $server || true
start
check_old_replies
contract 409 "Ocean's Eleven" DE tv

# As its own replacement, that file is judged the new way.
call 201 "$script" /reports -F "report=@$old/report.csv" -F "replaces=$report"
same "$(field accepted)" 3
call 200 "$manager" "/reports/$report/accepted.csv"
cmp reply "$old/replies/reports+$report+accepted.csv"

# A row that both colliding grants cover is one breach, under the first of them that's a rival's.
call 201 "$manager" /broadcasters -H 'Content-Type: application/json' -d '{"name":"ZDF"}'
zdf=$(field id)
for id in 06647c840e31c867fded01ef876ea058 06647c840df3494f8b7384c7a961dfc0; do
  name_licensee $id "$zdf"
  breaches "$report" "2,Ocean’s Eleven,FR,tv,2027-03-01,accepted,$id,2,$zdf,ZDF"
done

# Either of those grants can be moved, unless that gives them another day to share.
first=06647c840df3494f8b7384c7a961dfc0 second=06647c840e31c867fded01ef876ea058
move_end 200 $first 2 2028-06-01
move_end 200 $second 2 2028-01-01
move_end 409 $second 2 2028-01-02
same "$(field with_contract)" $first
move_end 200 $first 2 2027-06-01
move_end 200 $second 2 2028-01-02
move_end 409 $first 2 2027-06-02

# The old report's airing is found, though its grant's key has been upgraded since.
move_end 409 $second 2 2027-03-01
same "$(field error) $(field report)" "accepted_usage $report"

kill $server
wait $server

# Arte and ZDF have each had an airing accepted under one contract, which is open until it's named.
open_store open_store
call 200 "$manager" "/grants?licensee=none"
night_train=$(field contract)
call 200 "$manager" "/reports?limit=1"
zdf=$(field broadcaster) zdf_report=$(field id)
call 200 "$manager" "/reports?from=$(field next)"
arte=$(field broadcaster) arte_report=$(field id)
breaches "$zdf_report" ""

name_licensee "$night_train" "$arte"
breaches "$zdf_report" "2,Night Train,FR,tv,2027-03-01,accepted,$night_train,2,$arte,Arte"
breaches "$arte_report" ""
call 201 "$manager" "/broadcasters/$zdf/keys" -H 'Content-Type: application/json' -d '{"label":"b"}'
printf '%s\n' title,territory,medium,air_date 'Night Train,FR,tv,2027-03-02' >report.csv
call 201 "$(field key)" /reports -F report=@report.csv
same "$(field rejected)" 1

kill $server
wait $server

# Arte's contract has three grants, and it has had an airing accepted under the first.
open_store fixed_store
call 200 "$manager" "/grants?title=night"
contract=$(field contract) arte=$(field licensee)
move_end 409 "$contract" 2 2027-03-01
same "$(field error) $(field air_date)" "accepted_usage 2027-03-01"
move_end 200 "$contract" 3 2027-03-01
move_end 200 "$contract" 2 2027-10-01
call 201 "$manager" "/broadcasters/$arte/keys" -H 'Content-Type: application/json' -d '{"label":"b"}'
printf '%s\n' title,territory,medium,air_date 'Night Train,FR,tv,2027-08-15' >report.csv
call 201 "$(field key)" /reports -F report=@report.csv
same "$(field accepted)" 1

kill $server
wait $server

# Two broadcasters are called Arte. "Spider Man" is the first's, and "SpiderMan" is the second's.
open_store spaced_store
call 409 "$manager" /broadcasters -H 'Content-Type: application/json' -d '{"name":"Arte"}'
same "$(field error)" name_taken
grep -q "\"id\":\"$(field broadcaster)\"" "$old/replies/broadcasters"
call 201 "$manager" /broadcasters -H 'Content-Type: application/json' -d '{"name":"ZDF"}'

call 200 "$manager" "/grants?title=spider+man"
same "$(grep -o '"title":"[^"]*"' reply | tr '\n' ' ')" '"title":"Spider Man" "title":"SpiderMan" '
first=$(field contract) arte=$(field licensee) second=066480731868f83037f52d6ec206d772
call 201 "$manager" "/broadcasters/$arte/keys" -H 'Content-Type: application/json' -d '{"label":"b"}'
printf '%s\n' title,territory,medium,air_date SpiderMan,FR,tv,2027-03-01 >report.csv
call 201 "$(field key)" /reports -F report=@report.csv
call 200 "$manager" "/reports/$(field id)/accepted.csv"
same "$(sed 1d reply | tr -d '\r')" "2,SpiderMan,FR,tv,2027-03-01,$first,2"

contract 409 "Spider Man" FR tv
contract 409 SpiderMan FR tv
contract 201 SpiderMan DE tv
contract 409 NightTrain "New Zeal and" paytv
move_end 409 $second 2 2027-06-01
same "$(field error)" accepted_usage

# The second's old rows, one accepted and one rejected, are now both breaches.
breaches "$(field report)" "2,SpiderMan,FR,tv,2027-06-01,accepted,$first,2,$arte,Arte
3,Night  Train,New Zea land,pay tv,2027-06-01,rejected,0664807318bee83633b73b877fb149f8,2,$arte,Arte"

kill $server
wait $server
