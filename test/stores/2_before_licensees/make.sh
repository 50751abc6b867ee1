# Wrote data.tar.gz and replies/, with PROGRAM as the last build whose contracts had no licensees.
# It isn't a test, and is kept to say what they hold.
set -e
out=$(cd "$(dirname "$0")" && pwd)
cd "$(mktemp -d)"
export ADMIN_NAME=admin ADMIN_PASSWORD='a long password'
"$PROGRAM" >server.log 2>&1 &
server=$!
trap 'kill $server 2>/dev/null || true' EXIT
curl -fs -o /dev/null --retry 60 --retry-delay 1 --retry-connrefused "$URL/healthz"

call() { token=$1 path=$2 && shift 2 && curl -fs -H "Authorization: Bearer $token" "$@" "$URL$path"; }
field() { grep -o "\"$1\":\"[^\"]*" | head -n 1 | sed 's/.*"//'; }
save() { call "$manager" "/$1" >"$out/replies/$(echo "$1" | tr / +)"; }

mkdir -p "$out/replies"
manager=$(curl -fs "$URL/login" -d "name=$ADMIN_NAME" -d "password=$ADMIN_PASSWORD" | field token)
printf '%s\n' title,territories,media,start,end,exclusive 'Night Train,FR,tv,2027-01-01,2028-01-01,yes' >terms.csv
save "contracts/$(call "$manager" /contracts -F contract=@terms.csv -F terms=@terms.csv | field id)"

printf '%s\n' title,territory,medium,air_date 'Night Train,FR,tv,2027-03-01' >report.csv
for name in Arte ZDF; do
  id=$(call "$manager" /broadcasters -H 'Content-Type: application/json' -d "{\"name\":\"$name\"}" | field id)
  script=$(call "$manager" "/broadcasters/$id/keys" -H 'Content-Type: application/json' -d '{"label":"a"}' | field key)
  report=$(call "$script" /reports -F report=@report.csv | field id)
  for part in "" /accepted.csv /rejected.csv; do save "reports/$report$part"; done
done

kill $server
wait $server
rm data/state.room data/store/room  # These only reserve disk space.
tar -czf "$out/data.tar.gz" --owner=0 --group=0 --numeric-owner data
