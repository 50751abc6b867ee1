# Wrote data.tar.gz and replies/, with PROGRAM as the last build in which spacing counted in a name.
# It isn't a test, and is kept to say what they hold. Today's build would refuse the second
# broadcaster and the second contract.
set -e
out=$(cd "$(dirname "$0")" && pwd)
cd "$(mktemp -d)"
export ADMIN_NAME=admin ADMIN_PASSWORD='a long password'
"$PROGRAM" >server.log 2>&1 &
server=$!
trap 'kill $server 2>/dev/null || true' EXIT
curl -fs -o /dev/null --retry 60 --retry-delay 1 --retry-connrefused "$URL/healthz"

call() { token=$1 path=$2 && shift 2 && curl -fs -H "Authorization: Bearer $token" "$@" "$URL$path"; }
field() { grep -o "\"$1\":\"[^\"]*" | head -n 1 | sed 's/.*"//'; }
save() { call "$manager" "/$1" >"$out/replies/$(echo "$1" | tr / +)"; }
add_arte() { call "$manager" /broadcasters -H 'Content-Type: application/json' -d '{"name":"Arte"}' | field id; }
add_key() { call "$manager" "/broadcasters/$1/keys" -H 'Content-Type: application/json' -d '{"label":"a"}' | field key; }

# Usage: contract LICENSEE TITLE TERRITORIES MEDIA
contract() {
  printf 'title,territories,media,start,end,exclusive\n%s,%s,%s,2027-01-01,2028-01-01,yes\n' "$2" "$3" "$4" >terms.csv
  save "contracts/$(call "$manager" /contracts -F contract=@terms.csv -F terms=@terms.csv -F "licensee=$1" | field id)"
}

mkdir -p "$out/replies"
manager=$(curl -fs "$URL/login" -d "name=$ADMIN_NAME" -d "password=$ADMIN_PASSWORD" | field token)
first=$(add_arte)
second=$(add_arte)
save broadcasters
contract "$first" "Spider Man" FR tv
contract "$second" SpiderMan FR tv
contract "$first" "Night Train" "New Zealand;NewZealand" "pay tv"

# The first row is accepted, and the second isn't.
printf '%s\n' title,territory,medium,air_date SpiderMan,FR,tv,2027-06-01 \
  'Night  Train,New Zea land,pay tv,2027-06-01' >report.csv
report=$(call "$(add_key "$second")" /reports -F report=@report.csv | field id)
for part in "" /accepted.csv /rejected.csv; do save "reports/$report$part"; done

kill $server
wait $server
rm data/state.room data/store/room  # These only reserve disk space.
tar -czf "$out/data.tar.gz" --owner=0 --group=0 --numeric-owner data
