# License Window Registry

An HTTP service for a distributor's rights team. Managers upload signed contracts with their term sheets, and broadcasters' scripts upload usage reports. It rejects a grant that would share exclusive rights, and usage that none of the broadcaster's own or open contracts covers. NOTES.md has its rules and limits.

## Running it
    stet build
    ADMIN_NAME=admin ADMIN_PASSWORD='a long password' tmp/main

It listens on 127.0.0.1:8080 and saves its data in data/. `HOST`, `PORT` and `DATA` change those. The first start adds the admin, who is a manager and can add others.

In another shell, with curl and jq, store a contract:

    URL=http://127.0.0.1:8080
    MANAGER=$(curl -s $URL/login --json '{"name":"admin","password":"a long password"}' | jq -r .token)
    echo 'Signed, A. Manager' >signed.txt
    printf '%s\n' title,territories,media,start,end,exclusive \
      'Night Train,FR;DE,tv;svod,2027-01-01,2027-07-01,yes' >terms.csv
    curl $URL/contracts --oauth2-bearer $MANAGER -F contract=@signed.txt -F terms=@terms.csv
    curl "$URL/grants?title=train" --oauth2-bearer $MANAGER

Then give a broadcaster a key, send a report with it, and download the rejected row:

    ARTE=$(curl -s $URL/broadcasters --oauth2-bearer $MANAGER --json '{"name":"Arte"}' | jq -r .id)
    KEY=$(curl -s $URL/broadcasters/$ARTE/keys --oauth2-bearer $MANAGER \
      --json '{"label":"monthly script","password":"a long password"}' | jq -r .key)
    printf '%s\n' title,territory,medium,air_date \
      'Night Train,FR,tv,2027-06-30' 'Night Train,FR,tv,2027-07-01' >usage.csv
    REPORT=$(curl -s $URL/reports --oauth2-bearer $KEY -F report=@usage.csv | jq -r .id)
    curl $URL/reports/$REPORT/rejected.csv --oauth2-bearer $MANAGER

## Matching names
Spacing never counts in a title, a territory, a medium or a search. So "Spider Man" is "SpiderMan", and two films called "Black Bird" and "Blackbird" are taken for one. Case doesn't count either, and nor do the look-alike quotes, dashes and letters that NOTES.md lists. Names are shown as they were written.

No territory or medium contains another, so exclusive grants for "Worldwide", "FR" and "FR/DE" don't collide. Nor is "UK" the same as "GB", so the team has to agree on one set of names. A comma separates two of them, so "Korea, Republic of" is stored as "Korea" and "Republic of".

Broadcasters' names match as titles do. Adding one whose name is stored gets 409 `name_taken`, with the stored one's id as `broadcaster`.

## Naming a licensee
A contract has only one licensee, which is the broadcaster that bought it, and that goes for all of its grants. Until one is named the contract is *open*, and covers any broadcaster's airings, even if it's exclusive. To name one at upload, add `-F licensee=$ARTE`. To find the open grants, and name or correct a licensee later:

    CONTRACT=$(curl -s "$URL/grants?licensee=none" --oauth2-bearer $MANAGER | jq -r '.grants[0].contract')
    curl -X PUT $URL/contracts/$CONTRACT/licensee --oauth2-bearer $MANAGER --json "{\"licensee\":\"$ARTE\"}"

A licensee can't be taken off again. A contract and its grants show the present `licensee`, or leave it out while open. The contract's `licensee_history` has each naming, oldest first, with `named_by` and `named_at`. Naming the present licensee again adds nothing.

A blank or unknown id gets 400 `unknown_licensee`. Sending a contract's two files again gets 200 with the stored contract, and never changes its licensee. If they come with any but the present one, they get 409 `different_licensee`, with the stored one's id as `contract`. Contracts collide whoever their licensees are.

A report is judged as if other broadcasters' contracts didn't exist, so its rejection list gives none of them away. A naming applies to each report that's stored after it, whatever the air dates, and earlier verdicts stand.

## Moving a grant's end
Give the grant's contract and `line`, and the new end. It may be later or earlier, and in the past:

    curl -X PUT $URL/contracts/$CONTRACT/grants/2/end --oauth2-bearer $MANAGER --json '{"end":"2027-10-01"}'

The reply is the contract. The grant shows its new `end`, and an `end_history` that has each move, oldest first, with `from`, `to`, `changed_by` and `changed_at`. Setting the present end again adds nothing, and sending the contract's two files again doesn't put the old end back.

Reports that are stored afterward go by the new end, and so do lists of breaches. Earlier verdicts stand. Days that an earlier end gives up can be sold again. These moves are refused, and change nothing:

| If | The reply is |
|-|-|
| The contract is unknown, or has no grant on that line | 404 |
| `end` is missing, isn't a date or isn't after the grant's start | 400 |
| The added days would share exclusive rights with another grant | 409 `collision`, naming one such grant as an upload's does |
| An airing on or after the new end was accepted under this grant, even a future one, or one in a report that's been replaced | 409 `accepted_usage`, with the last one's `air_date`, `report` and `report_line`. The end can go back as far as the next day |

A replaced report's downloads still show its rows as accepted. So one wrong row can keep a grant from ever being ended before that row's date.

## Finding breaches
    curl $URL/reports/$REPORT/breaches.csv --oauth2-bearer $MANAGER

This lists each row, accepted or rejected, that another broadcaster's exclusive grant covers, with its `verdict` and that grant's `contract`, `contract_line`, `licensee` and `licensee_name`. It goes by today's grants and licensees, so it also finds old airings once a contract is named or arrives late. **It shows rivals' deals, so don't send it to a broadcaster.**

## Correcting a report
Send the whole mended file, with the earlier report's id in the text field `replaces`:

    printf '%s\n' title,territory,medium,air_date \
      'Night Train,FR,tv,2027-06-30' 'Night Train,FR,tv,2027-06-01' >usage.csv
    curl $URL/reports --oauth2-bearer $KEY -F report=@usage.csv -F replaces=$REPORT

The file is judged whole against today's grants and licensees, even if it's the very same file, and its report shows `replaces`. The earlier report shows `replaced_by`, and is left out of `GET /reports`. By its id it keeps its counts and its downloads. A replacement can itself be replaced. After a late contract, naming or move, the broadcaster sends either the whole file again with `replaces`, or just the rejected rows without it.

The first of these that fits is the reply, and only a 201 stores or replaces anything.

| If | The reply is |
|-|-|
| The id is blank, unknown or another broadcaster's | 404 |
| That report was replaced by this very file | 200, with that replacement |
| That report was replaced by another file | 409 `already_replaced`, with `replaced_by` |
| This file has accepted rows in another of the broadcaster's listed reports | 409 `already_counted`, with that one's id as `report` |
| Otherwise | 201, with the new report |

Without `replaces`, a file that has had rows accepted from the same broadcaster stores nothing. It gets 200 with the newest report that accepted rows from it, replaced or not. **A changed file that's sent without `replaces` is a new report,** even if only one byte differs, so the rows that it repeats are counted twice.

## Upgrading
Contracts that were stored before there were licensees are open, with an empty history.

The first start on data from before ends could move reads every accepted row, to find each grant's last airing. That takes about a second for each million rows.

Names in data that an earlier build stored are matched today's way from the first start. Back it up first, since an earlier build won't open it afterward.

Earlier verdicts stand. Two stored grants that now collide, such as exclusive ones for "Spider Man" and "SpiderMan", both stay. Nothing points them out, but a search for either title finds both. Each still covers airings, and keeps out new grants. Broadcasters that were stored under one name also all stay and keep working, and `name_taken` gives any one of them.

If an earlier build stored "IT；DE" as one territory or medium, its grant still shows that. It covers IT and DE, and still covers a row that says "IT；DE".

## Routes
Callers send their token or key as a bearer token. A list takes `limit` (up to 200), and `from`, which is the previous page's `next`.

| Route | Who | What it does |
|-|-|-|
| `POST /contracts` | manager | Takes the files `contract` and `terms`, and an optional `licensee`. One grant that collides refuses the whole contract, and the 409 `collision` lists each `line` that's at fault, with the other grant's `with_contract` and `with_line` |
| `GET /contracts/:id` | manager | Shows a contract and its grants. Add `/document` for the signed file |
| `PUT /contracts/:id/licensee` | manager | Names a broadcaster by its id as `licensee`, and shows the contract |
| `PUT /contracts/:id/grants/:line/end` | manager | Moves that grant's end to the date `end`, and shows the contract |
| `GET /grants?title=&licensee=` | manager | Finds the grants whose title contains that text. `licensee` keeps one broadcaster's, or with `none` the open ones. An unknown id gets 404 |
| `POST /reports` | broadcaster's key | Takes the file `report` and an optional `replaces`, and replies with `rows_read`, `accepted` and `rejected` |
| `GET /reports`, `GET /reports/:id` | manager | Lists the reports that aren't replaced, newest first, or shows any one. `?broadcaster=ID` narrows the list |
| `GET /reports/:id/rejected.csv` | manager | The rejected rows, each with its line and its reason |
| `GET /reports/:id/accepted.csv` | manager | The accepted rows, each with the grant that covers it |
| `GET /reports/:id/breaches.csv` | manager | The rows that another broadcaster's exclusive grant covers |
| `POST`, `GET /broadcasters` | manager | Adds one by `name`, or lists them |
| `POST`, `GET /broadcasters/:id/keys` | manager | Makes a key from a `label` and the manager's `password`, and shows it once, or lists the keys |
| `DELETE /broadcasters/:id/keys/:key_id` | manager | Revokes a key |
| `POST /login`, `GET /healthz` | anyone | Logs in by `name` and `password`, or says that the server is up |
| `POST /logout`, `POST /password` | manager | Ends the session, or changes `old_password` to `new_password` |
| `GET /managers` | manager | Lists the managers |
| `POST /managers`, `DELETE /managers/:id` | admin | Adds one by `name` and `password`, or disables one |

`POST /contracts` takes only `contract`, `terms` and `licensee`, and `POST /reports` only `report` and `replaces`. Any other field or file in the form, even an empty one, and any parameter in the URL, gets 400 `unknown_field`. That comes before a repeat's 200, a 404 or a 409. Other routes ignore a URL's unknown parameters.

Term sheets and reports are CSV in UTF-8, with the columns shown above, in any order. Other columns are ignored, up to 200 in all. Dates are written as 2027-03-01, and a window includes its `start` but not its `end`.

**A row may run over several lines only if it has one cell for each column, and no cell holds both a line break and a comma.** If quotes join lines into any other row, a term sheet gets 400 `bad_terms`, naming the line where that row starts, and each of those lines of a report is read by itself. That turns away some valid CSV, even a term sheet that was stored before, so use semicolons in a cell of several lines. Lines that keep the rule together are one row, whatever their quotes were meant for, so a line with no comma can still be taken into a note.

**A header must be on one line.** Otherwise a term sheet gets 400 `bad_terms`, and a report gets 400 `bad_header`.

A contract's upload may take 50 MiB, of which the term sheet may take 5 MiB and have 5,000 grants. A report's may take 20 MiB and have 100,000 rows. The largest uploads take a few seconds, during which other writes may wait. They take longer if one title has thousands of grants, since each row or new grant is compared with all of its title's. With 5,000, a report of 100,000 rows for that title can take 15 seconds, and so can its list of breaches. If a contract, a naming or a move changes a title's grants while a report is being judged, that title's rows are judged again as they're stored. An upload whose write takes over 10 seconds gets 503 if other writes are waiting.

## What's proved, and what's tested
The proofs are about a store that started empty, and about grants and rows as they were read from their files. Reading the files, and upgrading an earlier build's data, are only tested. That upgrade can leave two grants that collide, or two broadcasters with one name.

The proofs take the store library's word for how its tables work. They're about calls that finish, and a change that panics saves nothing.

**Proved of every route,** including any that's added later. On any store, each write is also checked against these rules, for what it adds or moves.
- No two stored grants share a title, a medium, a territory and a day if either is exclusive. So an airing under an exclusive grant is licensed by no other.
- Each accepted row is recorded under a stored grant that covers it, even after that grant's end has moved.
- No row is accepted under a contract that's another broadcaster's when its report is stored.
- No broadcaster is added under a name that matches a stored one's.
- A licensee is a stored broadcaster, and each naming goes at the end of a stored contract's history.
- Each report has exactly as many stored rows, accepted and rejected, as its counts say, and no row is stored without its report.
- Each grant belongs to a stored contract.
- A report is replaced at most once, and only by a report of the same broadcaster.
- A broadcaster's file never has accepted rows in two listed reports. Files are told apart by their hashes, so a copy that differs by one byte is another file.
- The record of a broadcaster, contract, naming, report or row is never changed or removed.
- No grant is ever removed, and only its end can change. Each move adds the old and new ends to its history, and leaves the earlier entries as they were.

**Proved of the functions that the routes for uploads, naming and moving call:**
- Adding a contract either stores it with every grant that was read from its term sheet, or changes no contract or grant. It keeps the earlier ones, adds no others, and is only refused for a real collision.
- Naming a licensee makes it that contract's present one, and changes no other contract's licensee and no grant. Naming the present one changes nothing.
- A move that hasn't been refused with 400, 404 or `accepted_usage` either gives its grant the end that was asked for, or names a grant that it would really collide with and changes nothing. It changes no other grant, no contract and no licensee. Setting the present end changes nothing.
- Each row that was read gets one verdict. A readable row is accepted exactly when one of the broadcaster's own or open grants covers it, going by the grants and licensees when its report is stored. Other broadcasters' contracts make no difference to its verdict or its reason.
- An accepted row goes under the first grant that covers it: the broadcaster's own before the open ones, then by contract id and then by line.
- A readable row that's rejected gets the first reason that's true of the broadcaster's own and open grants. None has its title, or none has that title in its territory, or none has those in its medium, or none has all three on its date.
- Adding a report stores its record, and each of its rows under its verdict. It keeps the earlier reports and rows, adds no others, and its counts add up to the rows read.
- A contract counts as a repeat exactly when a stored one has the same two files, going by their hashes.
- A report without `replaces` counts as a repeat exactly when the same broadcaster has had rows accepted from that file. It's answered with whichever of those reports has the highest id.
- A report with `replaces` gets the outcome in the table under "Correcting a report". With or without it, a script is never answered with another broadcaster's report.

**Only tested:**
- Reading the CSV files into grants and rows, so that no row is skipped or read twice. src/layouts.tests puts a stray quote in any cell of a header, and of sound and flawed rows.
- That an upload with any other field, file or parameter is refused.
- Which spellings count as the same name.
- That the signed document is kept, and downloads as it was uploaded. The proofs cover only the contract's record of it.
- That the routes accept valid uploads, pass the right files, hashes, broadcaster, `licensee`, `replaces`, grant and `end` to the proved code, and word its answers truly. src/routes.tests sends generated uploads to the server, with unreadable rows, repeats, namings, moves, corrections and power losses. It compares the replies, the list of grants and the downloads with a plain model of the spec, down to each row's grant or reason.
- That an earlier build's data opens, reads back as it was, and is matched the new way. test/upgrade.sh starts the built server on four such stores. Finding the last airings in its rows is only tested too, and on such a store the refusal `accepted_usage` rests on that.
- What the histories show of namings and moves, including who made each and when.
- Which rows are breaches, and the replies `unknown_licensee`, `different_licensee` and `name_taken`.
- That a move gets `accepted_usage` only for an airing that it would leave out, and that one which gets 400, 404 or 409 changes nothing.
- That lists leave out just the replaced reports, and that a report shows the right `replaces` and `replaced_by`.
- That the ids of contracts and reports are in the order of storing, even after the clock goes back.
- Which lines a refusal lists, that a refused contract's document doesn't stay on the disk, search and paging.
- Who may use each route, that a key outlasts the manager who made it, and that revoking a key or disabling a manager stops an upload that's under way.
- That no reply shows a script or a stranger another broadcaster's reports, or more about the grants than how many of the script's own rows they cover.
- Surviving crashes, disk faults and simultaneous uploads. test/largest.sh sends the largest uploads to the built server, and then 50 reports at once.
