# License Window Registry

An HTTP service for a distributor's rights team. Managers upload signed contracts with their term sheets, and broadcasters' scripts upload usage reports. It rejects a grant that would share exclusive rights, and usage that no grant covers. NOTES.md has the open questions about the spec.

## Running it
    stet build
    ADMIN_NAME=admin ADMIN_PASSWORD='a long password' tmp/main

It listens on 127.0.0.1:8080 and saves its data in data/. `HOST`, `PORT` and `DATA` change those. The first start adds the admin, who is a manager and can add others.

In another shell, with curl and jq, store a contract:

    URL=http://127.0.0.1:8080
    MANAGER=$(curl -s $URL/login --json '{"name":"admin","password":"a long password"}' | jq -r .token)
    echo 'Signed, A. Manager' >signed.txt
    printf '%s\n' title,territories,media,start,end,exclusive \
      'Night Train,FR;DE,tv;svod,2027-01-01,2027-07-01,yes' >terms.csv
    curl $URL/contracts --oauth2-bearer $MANAGER -F contract=@signed.txt -F terms=@terms.csv
    curl "$URL/grants?title=train" --oauth2-bearer $MANAGER

Then give a broadcaster a key, send a report with it, and download the rejected row:

    ARTE=$(curl -s $URL/broadcasters --oauth2-bearer $MANAGER --json '{"name":"Arte"}' | jq -r .id)
    KEY=$(curl -s $URL/broadcasters/$ARTE/keys --oauth2-bearer $MANAGER \
      --json '{"label":"monthly script","password":"a long password"}' | jq -r .key)
    printf '%s\n' title,territory,medium,air_date \
      'Night Train,FR,tv,2027-06-30' 'Night Train,FR,tv,2027-07-01' >usage.csv
    REPORT=$(curl -s $URL/reports --oauth2-bearer $KEY -F report=@usage.csv | jq -r .id)
    curl $URL/reports/$REPORT/rejected.csv --oauth2-bearer $MANAGER

## Routes
Callers send their token or key as a bearer token. A list takes `limit` (up to 200), and `from`, which is the previous page's `next`.

| Route | Who | What it does |
|-|-|-|
| `POST /contracts` | manager | Takes the files `contract` and `terms`. A 409 lists each `line` that collides, with the other grant's `with_contract` and `with_line` |
| `GET /contracts/:id` | manager | Shows a contract and its grants. Add `/document` for the signed file |
| `GET /grants?title=` | manager | Finds the grants whose title contains that text |
| `POST /reports` | broadcaster's key | Takes the file `report`, and replies with `rows_read`, `accepted` and `rejected` |
| `GET /reports`, `GET /reports/:id` | manager | Lists reports, newest first, or shows one. `?broadcaster=ID` narrows the list |
| `GET /reports/:id/rejected.csv` | manager | The rejected rows, each with its line and its reason |
| `GET /reports/:id/accepted.csv` | manager | The accepted rows, each with the grant that covers it |
| `POST`, `GET /broadcasters` | manager | Adds one by `name`, or lists them |
| `POST`, `GET /broadcasters/:id/keys` | manager | Makes a key from a `label` and the manager's `password`, and shows it once, or lists the keys |
| `DELETE /broadcasters/:id/keys/:key_id` | manager | Revokes a key |
| `POST /login`, `GET /healthz` | anyone | Logs in by `name` and `password`, or says that the server is up |
| `POST /logout`, `POST /password` | manager | Ends the session, or changes `old_password` to `new_password` |
| `GET /managers` | manager | Lists the managers |
| `POST /managers`, `DELETE /managers/:id` | admin | Adds one by `name` and `password`, or disables one |

Term sheets and reports are CSV in UTF-8, with the columns shown above, in any order. Other columns are ignored. Dates are written as 2027-03-01, and a window includes its `start` but not its `end`.

A contract's upload may take 50 MiB, of which the term sheet may take 5 MiB and have 5,000 grants. A report's may take 20 MiB and have 100,000 rows. The largest uploads take a few seconds, during which other writes may wait.

## What's proved, and what's tested
**Proved,** taking the store library's word for how its tables work:
- No route can leave two stored grants sharing a title, a medium, a territory and a day if either is exclusive. So an airing under an exclusive grant is licensed by no other.
- Adding a contract either stores all of its grants or changes no contract or grant, and it's only refused for a real collision.
- Each row that was read gets one verdict. A readable row is accepted exactly when one stored grant covers it, and if it's rejected, what the reason says is true.
- Adding a report stores each of its rows under that verdict, and its counts add up to the rows read.

**Checked at every write:** the rule on exclusive grants again, that accepted usage has a grant that covers it, that a report is stored with all of its rows, that a grant has its contract, and that none of these is changed or removed.

**Only tested:** reading the CSV files into grants and rows, which spellings count as the same name, how the routes pass files to the proved code and word its answers, search and downloads, who may use each route, deleting a refused contract's document, and surviving crashes, disk faults and simultaneous uploads. Generated files are compared with a plain model of the spec, and test/largest.sh sends the largest uploads to the built server.
