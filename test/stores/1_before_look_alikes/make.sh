# Wrote data.tar.gz and replies/, with PROGRAM as the last build that had version 2 of the names.
# It isn't a test, and is kept to say what they hold. Today's build would refuse the second contract.
set -e
out=$(cd "$(dirname "$0")" && pwd)
cd "$(mktemp -d)"
export ADMIN_NAME=admin ADMIN_PASSWORD='a long password'
"$PROGRAM" >server.log 2>&1 &
server=$!
trap 'kill $server 2>/dev/null || true' EXIT
curl -fs -o /dev/null --retry 60 --retry-delay 1 --retry-connrefused "$URL/healthz"

call() { token=$1 path=$2 && shift 2 && curl -fs -H "Authorization: Bearer $token" "$@" "$URL$path"; }
field() { grep -o "\"$1\":\"[^\"]*" | head -n 1 | sed 's/.*"//'; }

# Usage: contract TITLE TERRITORIES MEDIA. Prints the id.
contract() {
  printf 'title,territories,media,start,end,exclusive\n%s,%s,%s,2027-01-01,2028-01-01,yes\n' "$@" >terms.csv
  call "$manager" /contracts -F contract=@terms.csv -F terms=@terms.csv | field id
}

manager=$(curl -fs "$URL/login" -d "name=$ADMIN_NAME" -d "password=$ADMIN_PASSWORD" | field token)
plain=$(contract "Ocean's Eleven" FR tv)
curly=$(contract "Ocean’s Eleven" FR tv)
lists=$(contract Işık "IT；DE;Côte d'Ivoire;Côte d’Ivoire" "tv，svod")

arte=$(call "$manager" /broadcasters -H 'Content-Type: application/json' -d '{"name":"Arte"}' | field id)
script=$(call "$manager" "/broadcasters/$arte/keys" -H 'Content-Type: application/json' -d '{"label":"a"}' | field key)
printf '%s\n' title,territory,medium,air_date "Ocean’s Eleven,FR,tv,2027-03-01" \
  "Işık,IT；DE,tv，svod,2027-03-01" "IŞIK,DE,tv,2027-03-01" >"$out/report.csv"
report=$(call "$script" /reports -F "report=@$out/report.csv" | field id)

mkdir -p "$out/replies"
for path in "contracts/$plain" "contracts/$curly" "contracts/$lists" \
    "reports/$report" "reports/$report/accepted.csv" "reports/$report/rejected.csv"; do
  call "$manager" "/$path" >"$out/replies/$(echo "$path" | tr / +)"
done

kill $server
wait $server
rm data/state.room data/store/room  # These only reserve disk space.
tar -czf "$out/data.tar.gz" --owner=0 --group=0 --numeric-owner data
