# License Window Registry

This is an HTTP service for the rights team of a film and television distributor. It records which rights have been sold, and refuses to sell an exclusive right twice. It also checks what broadcasters have aired against what they've bought.

- A **contract** is a signed document, which a rights manager uploads together with its term sheet.
- A **term sheet** is a CSV file that lists the contract's grants, one to a row.
- A **grant** is the right to show one title in some territories and media, from its `start` up to but not including its `end`. Two grants *collide* if they share a title, a territory, a medium and a day, and either of them is exclusive.
- A **licensee** is the broadcaster that bought a contract. Until one is named the contract is *open*, and its grants cover any broadcaster's airings, even if they're exclusive.
- A **report** is a CSV file that a broadcaster's script uploads, with a row for each airing. A row is accepted if a grant in one of that broadcaster's own or open contracts covers it. Otherwise it's rejected, with a reason.

SPEC.md is the owner's brief. NOTES.md has the rules that must always hold, and the finer points that this page leaves out.

## Running it
Build the server and start it:

    stet build
    ADMIN_NAME=admin ADMIN_PASSWORD='a long password' tmp/main

It listens on 127.0.0.1:8080 and saves its data in data/. `HOST`, `PORT` and `DATA` change those. The first start adds the admin, who is a manager and can add others.

The rest needs another shell, with curl and jq. Log in, add the broadcaster Arte, and give it a key for its script:

    URL=http://127.0.0.1:8080
    MANAGER=$(curl -s $URL/login --json '{"name":"admin","password":"a long password"}' | jq -r .token)
    ARTE=$(curl -s $URL/broadcasters --oauth2-bearer $MANAGER --json '{"name":"Arte"}' | jq -r .id)
    KEY=$(curl -s $URL/broadcasters/$ARTE/keys --oauth2-bearer $MANAGER \
      --json '{"label":"monthly script","password":"a long password"}' | jq -r .key)

Store a contract that sells Night Train to Arte for the first half of 2027, and search for its grant:

    echo 'Signed, A. Manager' >signed.txt
    printf '%s\n' title,territories,media,start,end,exclusive \
      'Night Train,FR;DE,tv;svod,2027-01-01,2027-07-01,yes' >terms.csv
    CONTRACT=$(curl -s $URL/contracts --oauth2-bearer $MANAGER \
      -F contract=@signed.txt -F terms=@terms.csv -F licensee=$ARTE | jq -r .id)
    curl -s "$URL/grants?title=train" --oauth2-bearer $MANAGER | jq -c '.grants[] | del(.contract, .licensee)'

That prints the grant, without its two ids:

    {"line":2,"title":"Night Train","territories":["FR","DE"],"media":["tv","svod"],"start":"2027-01-01","end":"2027-07-01","exclusive":true}

Now send a report of two airings as Arte, and download its rejected rows as the manager:

    printf '%s\n' title,territory,medium,air_date \
      'Night Train,FR,tv,2027-06-30' 'Night Train,FR,tv,2027-07-01' >usage.csv
    REPORT=$(curl -s $URL/reports --oauth2-bearer $KEY -F report=@usage.csv | jq -r .id)
    curl -s $URL/reports/$REPORT --oauth2-bearer $MANAGER | jq -c '{rows_read, accepted, rejected}'
    curl -s $URL/reports/$REPORT/rejected.csv --oauth2-bearer $MANAGER

The second airing is rejected, since a grant doesn't include its end day:

    {"rows_read":2,"accepted":1,"rejected":1}
    line,title,territory,medium,air_date,code,reason,unread_row
    3,Night Train,FR,tv,2027-07-01,outside_window,"no grant for this title, territory and medium covers this air date",

The examples below go on from here.

## Naming a licensee
A contract has only one licensee, which goes for all of its grants. A contract that's uploaded without `licensee` is open, and `GET /grants?licensee=none` finds the open grants. To name or correct a licensee later:

    curl -X PUT $URL/contracts/$CONTRACT/licensee --oauth2-bearer $MANAGER --json "{\"licensee\":\"$ARTE\"}"

A blank or unknown id gets 400 `unknown_licensee`, as it does in an upload. A contract and its grants show the present `licensee`, or leave it out while open. The contract's `licensee_history` has each naming, oldest first, with `named_by` and `named_at`. Naming the present licensee again adds nothing.

A naming applies to each report that's stored after it, whatever the air dates, and earlier verdicts stand. A report is judged as if other broadcasters' contracts didn't exist, so its rejection list gives none of them away. But contracts collide whoever their licensees are.

Sending a contract's two files again gets 200 with the stored contract, and never changes its licensee. If they come with any but the present one, they get 409 `different_licensee`, with the stored contract's id as `contract`.

## Moving a grant's end
Give the grant's contract and `line`, and the new end. It may be later or earlier, and in the past:

    curl -X PUT $URL/contracts/$CONTRACT/grants/2/end --oauth2-bearer $MANAGER --json '{"end":"2027-10-01"}'

The reply is the contract. The grant shows its new `end`, and an `end_history` that has each move, oldest first, with `from`, `to`, `changed_by` and `changed_at`. Setting the present end again adds nothing, and sending the contract's two files again doesn't put the old end back.

Reports that are stored afterward go by the new end, and so do lists of breaches. Earlier verdicts stand. Days that an earlier end gives up can be sold again. These moves are refused, and change nothing:

| If | The reply is |
|-|-|
| The contract is unknown, or has no grant on that line | 404 |
| `end` is missing, isn't a date or isn't after the grant's start | 400 |
| The added days would share exclusive rights with another grant | 409 `collision`, naming one such grant as an upload's does |
| An airing on or after the new end was accepted under this grant, even a future one, or one in a report that's been replaced | 409 `accepted_usage`, with the last one's `air_date`, `report` and `report_line`. The end can go back as far as the next day |

A replaced report's downloads still show its rows as accepted. So one wrong row can keep a grant from ever being ended before that row's date.

## Finding breaches
A *breach* is a row of a report, accepted or rejected, that another broadcaster's exclusive grant covers. To list them:

    curl $URL/reports/$REPORT/breaches.csv --oauth2-bearer $MANAGER

Each has its `verdict`, and that grant's `contract`, `contract_line`, `licensee` and `licensee_name`. The list goes by today's grants and licensees, so it also finds old airings once a contract is named or arrives late. **It shows rivals' deals, so don't send it to a broadcaster.**

## Correcting a report
Send the whole mended file, with the earlier report's id in the text field `replaces`:

    printf '%s\n' title,territory,medium,air_date \
      'Night Train,FR,tv,2027-06-30' 'Night Train,FR,tv,2027-06-01' >usage.csv
    curl $URL/reports --oauth2-bearer $KEY -F report=@usage.csv -F replaces=$REPORT

The file is judged whole against today's grants and licensees, even if it's the very same file, and its report shows `replaces`. The earlier report shows `replaced_by`, and is left out of `GET /reports`. By its id it keeps its counts and its downloads. A replacement can itself be replaced. After a late contract, naming or move, the broadcaster sends either the whole file again with `replaces`, or just the rejected rows without it.

The first of these that fits is the reply, and only a 201 stores or replaces anything.

| If | The reply is |
|-|-|
| The id is blank, unknown or another broadcaster's | 404 |
| That report was replaced by this very file | 200, with that replacement |
| That report was replaced by another file | 409 `already_replaced`, with `replaced_by` |
| This file has accepted rows in another of the broadcaster's listed reports | 409 `already_counted`, with that one's id as `report` |
| Otherwise | 201, with the new report |

Without `replaces`, a file that has had rows accepted from the same broadcaster stores nothing. It gets 200 with the newest report that accepted rows from it, replaced or not. **A changed file that's sent without `replaces` is a new report,** even if only one byte differs, so the rows that it repeats are counted twice.

## Matching names
Spacing never counts in a title, a territory, a medium or a search. So "Spider Man" is "SpiderMan", and two films called "Black Bird" and "Blackbird" are taken for one. Case doesn't count either, and nor do the look-alike quotes, dashes and letters that NOTES.md lists. Names are shown as they were written.

No territory or medium contains another, so exclusive grants for "Worldwide", "FR" and "FR/DE" don't collide. Nor is "UK" the same as "GB", so the team has to agree on one set of names. A comma separates two of them, so "Korea, Republic of" is stored as "Korea" and "Republic of".

Broadcasters' names match as titles do. Adding one whose name is stored gets 409 `name_taken`, with the stored one's id as `broadcaster`.

## Writing the files
Term sheets and reports are CSV in UTF-8, with the columns shown above, in any order. Other columns are ignored, up to 200 in all. Dates are written as 2027-03-01.

**A row may run over several lines only if it has one cell for each column, and no cell holds both a line break and a comma.** If quotes join lines into any other row, a term sheet gets 400 `bad_terms`, naming the line where that row starts, and each of those lines of a report is read by itself. That turns away some valid CSV, even a term sheet that was stored before, so use semicolons in a cell of several lines. Lines that keep the rule together are one row, whatever their quotes were meant for, so a line with no comma can still be taken into a note.

**A header must be on one line.** Otherwise a term sheet gets 400 `bad_terms`, and a report gets 400 `bad_header`.

## Routes
Callers send their token or key as a bearer token. A list comes in pages of 50, or of any `limit` up to 200. For the next page, send the last one's `next` as `from`.

| Route | Who | What it does |
|-|-|-|
| `POST /contracts` | manager | Takes the files `contract` and `terms`, and an optional `licensee`. One grant that collides refuses the whole contract, and the 409 `collision` lists each `line` that's at fault, with the other grant's `with_contract` and `with_line` |
| `GET /contracts/:id` | manager | Shows a contract and its grants. Add `/document` for the signed file |
| `PUT /contracts/:id/licensee` | manager | Names a broadcaster by its id as `licensee`, and shows the contract |
| `PUT /contracts/:id/grants/:line/end` | manager | Moves that grant's end to the date `end`, and shows the contract |
| `GET /grants?title=&licensee=` | manager | Finds the grants whose title contains that text. `licensee` keeps one broadcaster's, or with `none` the open ones. An unknown id gets 404 |
| `POST /reports` | broadcaster's key | Takes the file `report` and an optional `replaces`, and replies with `rows_read`, `accepted` and `rejected` |
| `GET /reports`, `GET /reports/:id` | manager | Lists the reports that aren't replaced, newest first, or shows any one. `?broadcaster=ID` narrows the list |
| `GET /reports/:id/rejected.csv` | manager | Lists the rejected rows, each with its line and its reason |
| `GET /reports/:id/accepted.csv` | manager | Lists the accepted rows, each with the grant that covers it |
| `GET /reports/:id/breaches.csv` | manager | Lists the rows that another broadcaster's exclusive grant covers |
| `POST`, `GET /broadcasters` | manager | Adds one by `name`, or lists them |
| `POST`, `GET /broadcasters/:id/keys` | manager | Makes a key from a `label` and the manager's `password`, and shows it once, or lists the keys |
| `DELETE /broadcasters/:id/keys/:key_id` | manager | Revokes a key |
| `POST /login`, `GET /healthz` | anyone | Logs in by `name` and `password`, or says that the server is up |
| `POST /logout`, `POST /password` | manager | Ends the session, or changes `old_password` to `new_password` |
| `GET /managers` | manager | Lists the managers |
| `POST /managers`, `DELETE /managers/:id` | admin | Adds one by `name` and `password`, or disables one |

`POST /contracts` takes only `contract`, `terms` and `licensee`, and `POST /reports` only `report` and `replaces`. Any other field or file in the form, even an empty one, and any parameter in the URL, gets 400 `unknown_field`. That comes before a repeat's 200, a 404 or a 409. Other routes ignore a URL's unknown parameters.

## Limits
- A contract's upload may take 50 MiB, of which the term sheet may take 5 MiB and have 5,000 grants. A report's may take 20 MiB and have 100,000 rows.
- The largest uploads usually take a few seconds, during which other writes may wait. An upload whose write takes over 10 seconds gets 503 if other writes are waiting.
- Each row or new grant is compared with all of its title's grants. If one title has 5,000, a report of 100,000 rows for it can take 15 seconds, and so can its list of breaches. If a contract, a naming or a move changes a title's grants while a report is being judged, that title's rows are judged again as they're stored.
- A term sheet of 5,000 exclusive grants for one title and window, each with 140 territories of its own, can take 100 seconds and then get that 503.
- Grants stay in memory for good, and a contract of 5,000 titles in 249 territories takes about 140 MB. With `STET_MEMORY=1G`, the fourth of those was stored but got 500 `unsure`, and later ones got that too and weren't stored.
- If a signed document's file is lost from data/blobs, its download gets 503. Sending the contract again gets 200, but doesn't bring the file back.

## Upgrading
Back up the data first, since an earlier build may not open it afterward. The first start upgrades it, which can take about a second for each million accepted rows.

Earlier verdicts stand, and contracts that were stored without a licensee are open. Stored names are matched today's way from then on, which can show in three places:
- Two grants that now collide, such as exclusive ones for "Spider Man" and "SpiderMan", both stay. Each still covers airings, and keeps out new grants. Nothing points them out, but a search for either title finds both.
- Broadcasters that share a name all stay and keep working, and `name_taken` gives any one of them.
- A grant that has "IT；DE" as one territory or medium still shows that. It covers IT and DE, and still covers a row that says "IT；DE".

## What's proved, and what's only tested
`stet prove` checks the proofs, and `stet test --scripts` runs the tests. The rules below are those of NOTES.md, in the same order.

The proofs are about a store that started empty, and about grants and rows as they were read from their files. They take the store library's word for how its tables work. They're about calls that finish, and a change that panics saves nothing.

What's proved *of every route* also holds for any route that's added later. On any store, each write is checked against those rules too, for what it adds or moves (src/state_rules.stet). The other proofs are about the functions that today's routes call.

1. **Only licensed usage is accepted.** It's proved of every route that an accepted row stays covered by the grant that it's recorded under, and that none is accepted under a contract that's then another broadcaster's. It's also proved that a readable row is accepted whenever an own or open grant covers it as its report is stored, and that rivals' contracts change neither its verdict nor its reason. So is the choice of its grant, or of the first reason that's true. Which rows are breaches is only tested.
2. **Exclusive rights are never shared.** It's proved of every route that no two stored grants collide. It's also proved that a contract or a move is refused as a collision only if there really is one. That a refusal lists all the lines at fault is only tested.
3. **Every row is accounted for.** It's proved of every route that a report has just as many stored rows as its counts say, and that no row is stored without its report. It's also proved that each row that was read is stored with one verdict. Reading the files is only tested, including that no stray quote makes a row vanish.
4. **A contract is stored whole or not at all.** It's proved of every route that each grant belongs to a stored contract. It's also proved that adding a contract either stores just its grants, all of them, or changes no contract or grant. That the signed document downloads as it was sent, and that a refused one doesn't stay on the disk, are only tested.
5. **What's stored stays as it is.** It's proved of every route that no broadcaster, contract, naming, report or row is changed or removed, that a grant changes only by a recorded move of its end, and that a licensee is a stored broadcaster. It's also proved that a naming or a move that goes ahead makes the change that was asked for, and touches no other licensee or grant. Who and when the histories show is only tested. So is refusing a move with 400, 404 or `accepted_usage`.
6. **A report's file counts once.** It's proved of every route that a broadcaster's file never has accepted rows in two listed reports, and that a report is replaced at most once, by its own broadcaster. It's also proved which uploads count as repeats, and that a correction gets the outcome in the table above. Files are told apart by their hashes. That lists leave out just the replaced reports is only tested.
7. **A name is the same however it's typed.** It's proved of every route that no broadcaster is added under a name that matches a stored one's. Which spellings match is only tested.
8. **Only managers see the rights.** It's proved that the report which answers a script's repeat or correction is never another broadcaster's. Who may use each route is only tested. So is what else a script or a stranger can learn, and that revoking a key or disabling a manager stops an upload that's under way.

Three more things are only tested, whichever rule they serve:
- The routes have to pass the right values to the proved code, and word its answers truly. src/routes.tests compares their replies, searches and downloads with a plain model of the spec. Other tests cover forms, paging, and that ids are in the order of storing.
- The server has to survive crashes, disk faults and simultaneous uploads. Simulations try those, and test/largest.sh sends the largest uploads to the built server.
- An earlier build's data has to open and read back as it was. test/upgrade.sh starts the server on four such stores. On those, rule 1 also rests on finding each grant's last airing in the old rows, and rules 2 and 7 have the exceptions under "Upgrading".
