# What the scripts in this folder share. With no #! line, it isn't run as a test itself.
# PROGRAM is the server, and PORT and URL are where it should listen.
trap 'kill -9 $server 2>/dev/null || true' EXIT

start() {
  "$PROGRAM" >>server.log 2>&1 &
  server=$!
  curl -fs -o /dev/null --retry 60 --retry-delay 1 --retry-connrefused "$URL/healthz"
}

stop() {
  kill $server
  wait $server
}

crash() {
  kill -9 $server
  wait $server || true
}

# Leaves the admin's token in `manager`.
log_in() {
  curl -fs -o reply "$URL/login" -d name=admin -d 'password=a long password'
  manager=$(field token)
}

# Usage: call STATUS TOKEN PATH [CURL OPTIONS]. The body is left in the file `reply`.
call() {
  wanted=$1 token=$2 path=$3
  shift 3
  got=$(curl -s -o reply -w '%{http_code} %{time_total}' -H "Authorization: Bearer $token" "$@" "$URL$path")
  echo "$path: $got s"
  [ "${got% *}" = "$wanted" ] || { head -c 500 reply; tail -n 5 server.log; exit 1; }
}

# Usage: send_json STATUS METHOD PATH BODY. It's sent by the manager.
send_json() { call "$1" "$manager" "$3" -X "$2" -H 'Content-Type: application/json' -d "$4"; }

# Usage: add_key BROADCASTER. Leaves the key in `script`.
add_key() {
  send_json 201 POST "/broadcasters/$1/keys" '{"label":"monthly"}'
  script=$(field key)
}

# Usage: name_licensee CONTRACT BROADCASTER
name_licensee() { send_json 200 PUT "/contracts/$1/licensee" "{\"licensee\":\"$2\"}"; }

# Usage: move_end STATUS CONTRACT LINE END
move_end() { send_json "$1" PUT "/contracts/$2/grants/$3/end" "{\"end\":\"$4\"}"; }

# Usage: field NAME. Prints its first value in the last reply.
field() { grep -o "\"$1\":\"*[^\",}]*" reply | head -n 1 | sed 's/^[^:]*:"*//'; }

same() { [ "$1" = "$2" ] || { echo "got $1, and not $2"; exit 1; }; }
