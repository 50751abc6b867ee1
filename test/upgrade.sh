#!/bin/sh
# Starts the built server on stores that earlier builds wrote. They're in stores/, numbered from the
# oldest, and each one's make.sh says what's in it.
set -e
. "$(dirname "$0")/helpers.sh"

# Usage: contract STATUS TITLE TERRITORY MEDIUM
contract() {
  printf 'title,territories,media,start,end,exclusive\n%s,%s,%s,2027-01-01,2028-01-01,yes\n' "$2" "$3" "$4" >terms.csv
  call "$1" "$manager" /contracts -F "contract=@$0" -F terms=@terms.csv
}

# A contract from before licensees now shows its history of those too, which is empty.
check_old_replies() {
  for saved in "$old"/replies/*; do
    call 200 "$manager" "/$(basename "$saved" | tr + /)"
    sed '/"licensee_history"/!s/,"grants":/,"licensee_history":[]&/' "$saved" | cmp reply -
  done
}

# Usage: start_on FOLDER
start_on() {
  old=$(dirname "$0")/stores/$1
  rm -rf data
  tar -xzf "$old/data.tar.gz"
  start
  log_in
  check_old_replies
}

# Usage: breaches REPORT ROWS
breaches() {
  call 200 "$manager" "/reports/$1/breaches.csv"
  same "$(sed 1d reply | tr -d '\r')" "$2"
}

# Look-alike quotes and letters were told apart.
start_on 1_before_look_alikes

# The two grants that now collide both stay, and keep out a third.
call 200 "$manager" "/grants?title=ocean's"
same "$(grep -o '"title":"[^"]*"' reply | tr '\n' ' ')" "\"title\":\"Ocean's Eleven\" \"title\":\"Ocean’s Eleven\" "
contract 409 "Ocean's Eleven" FR tv
contract 409 "Ocean’s Eleven" FR tv
contract 201 "Ocean’s Eleven" DE tv

# "IT；DE" and "tv，svod" were each stored as one name.
contract 409 IŞIK IT tv
contract 409 IŞIK DE svod
contract 409 IŞIK "Côte d‘Ivoire" tv
contract 201 IŞIK FR tv

# The old report's file is still a repeat.
call 200 "$manager" /reports
report=$(field id)
add_key "$(field broadcaster)"
call 200 "$script" /reports -F "report=@$old/report.csv"
cmp reply "$old/replies/reports+$report"

crash
start
check_old_replies
contract 409 "Ocean's Eleven" DE tv

# As its own replacement, that file is judged the new way.
call 201 "$script" /reports -F "report=@$old/report.csv" -F "replaces=$report"
same "$(field accepted)" 3
call 200 "$manager" "/reports/$report/accepted.csv"
cmp reply "$old/replies/reports+$report+accepted.csv"

# A row that both colliding grants cover is one breach, under the first of them that's a rival's.
send_json 201 POST /broadcasters '{"name":"ZDF"}'
zdf=$(field id)
for id in 06647c840e31c867fded01ef876ea058 06647c840df3494f8b7384c7a961dfc0; do
  name_licensee $id "$zdf"
  breaches "$report" "2,Ocean’s Eleven,FR,tv,2027-03-01,accepted,$id,2,$zdf,ZDF"
done

# Either of those grants can be moved, unless that gives them another day to share.
first=06647c840df3494f8b7384c7a961dfc0 second=06647c840e31c867fded01ef876ea058
move_end 200 $first 2 2028-06-01
move_end 200 $second 2 2028-01-01
move_end 409 $second 2 2028-01-02
same "$(field with_contract)" $first
move_end 200 $first 2 2027-06-01
move_end 200 $second 2 2028-01-02
move_end 409 $first 2 2027-06-02

# The old report's airing is found, though its grant's key has been upgraded since.
move_end 409 $second 2 2027-03-01
same "$(field error) $(field report)" "accepted_usage $report"

stop

# Arte and ZDF have each had an airing accepted under one contract, which is open until it's named.
start_on 2_before_licensees
call 200 "$manager" "/grants?licensee=none"
night_train=$(field contract)
call 200 "$manager" "/reports?limit=1"
zdf=$(field broadcaster) zdf_report=$(field id)
call 200 "$manager" "/reports?from=$(field next)"
arte=$(field broadcaster) arte_report=$(field id)
breaches "$zdf_report" ""

name_licensee "$night_train" "$arte"
breaches "$zdf_report" "2,Night Train,FR,tv,2027-03-01,accepted,$night_train,2,$arte,Arte"
breaches "$arte_report" ""
add_key "$zdf"
printf '%s\n' title,territory,medium,air_date 'Night Train,FR,tv,2027-03-02' >report.csv
call 201 "$script" /reports -F report=@report.csv
same "$(field rejected)" 1

stop

# Arte's contract has three grants, and it has had an airing accepted under the first.
start_on 3_before_moves
call 200 "$manager" "/grants?title=night"
contract=$(field contract) arte=$(field licensee)
move_end 409 "$contract" 2 2027-03-01
same "$(field error) $(field air_date)" "accepted_usage 2027-03-01"
move_end 200 "$contract" 3 2027-03-01
move_end 200 "$contract" 2 2027-10-01
add_key "$arte"
printf '%s\n' title,territory,medium,air_date 'Night Train,FR,tv,2027-08-15' >report.csv
call 201 "$script" /reports -F report=@report.csv
same "$(field accepted)" 1

stop

# Two broadcasters are called Arte. "Spider Man" is the first's, and "SpiderMan" is the second's.
start_on 4_before_ignoring_spaces
send_json 409 POST /broadcasters '{"name":"Arte"}'
same "$(field error)" name_taken
grep -q "\"id\":\"$(field broadcaster)\"" "$old/replies/broadcasters"
send_json 201 POST /broadcasters '{"name":"ZDF"}'

call 200 "$manager" "/grants?title=spider+man"
same "$(grep -o '"title":"[^"]*"' reply | tr '\n' ' ')" '"title":"Spider Man" "title":"SpiderMan" '
first=$(field contract) arte=$(field licensee) second=066480731868f83037f52d6ec206d772
add_key "$arte"
printf '%s\n' title,territory,medium,air_date SpiderMan,FR,tv,2027-03-01 >report.csv
call 201 "$script" /reports -F report=@report.csv
call 200 "$manager" "/reports/$(field id)/accepted.csv"
same "$(sed 1d reply | tr -d '\r')" "2,SpiderMan,FR,tv,2027-03-01,$first,2"

contract 409 "Spider Man" FR tv
contract 409 SpiderMan FR tv
contract 201 SpiderMan DE tv
contract 409 NightTrain "New Zeal and" paytv
move_end 409 $second 2 2027-06-01
same "$(field error)" accepted_usage

# The second's old rows, one accepted and one rejected, are now both breaches.
breaches "$(field report)" "2,SpiderMan,FR,tv,2027-06-01,accepted,$first,2,$arte,Arte
3,Night  Train,New Zea land,pay tv,2027-06-01,rejected,0664807318bee83633b73b877fb149f8,2,$arte,Arte"

stop
