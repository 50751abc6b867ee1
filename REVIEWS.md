# Reviews

## 2027-01-07, of ae6afb1
I read the code and ran the built server. I tried:
- odd CSV files, dates, names and file names, and 2,400 generated reports with stray quotes and bad bytes, but no commas in their cells
- 4,800 random uploads, namings, moves, reports, lists of breaches and kills, against a model of my own
- 60 races of two moves, a report and a contract
- strangers, a script's key on managers' routes, and repeats
- the largest term sheets and reports, none of which took over 3 seconds
- a million rows that the build before moves wrote, with kills during the first starts
- a second server on the same data, and stored files that were cut short

I found nothing wrong with moving an end. Both bugs are in reading CSV.

### Bug 1: two stray quotes silently drop a grant or an airing, if a row also has a quoted comma
This term sheet has a ditto mark as each row's note. It was sent with Arte as the licensee.

    title,territories,media,start,end,exclusive,notes
    Night Train,"FR,DE",tv,2027-01-01,2027-07-01,yes,"
    Dawn,FR,tv,2027-01-01,2027-07-01,yes,"

**Right answer:** 400, as the sheet gets with `FR;DE`. NOTES.md allows commas between territories, and refuses a sheet if two lines of a quoted row each have a cell for every column.

**What it did:** 201, with only "Night Train". Arte's airing of "Dawn" was then rejected as `unknown_title`, and **ZDF's exclusive contract for "Dawn", for the same territory, medium and days, got 201.** The mended sheet got 409, since "Night Train" collides with its stored self.

A grant was also lost with the notes `"see annex` and `on 12"`, and with a line break between FR and DE. With no notes column, the rows `"Weird Al,FR,…` and `The 12","FR,DE",…` were stored as one grant, whose title holds the whole first row.

A report loses a row the same way:

    title,territory,medium,air_date,notes
    "I, Robot",FR,tv,2027-03-01,"
    Dawn,FR,tv,2027-03-02,"

**Right answer:** `rows_read` is 2, as it is with the title `I Robot`. SPEC.md has every row accounted for, and NOTES.md has each of these lines read by itself.

**What it did:** 201, with `rows_read` 1. The airing of "Dawn" is in no download, not even the list of breaches, though ZDF holds it exclusively.

### Bug 2: a stray quote in the header silently drops every row up to the next quote
    title,territories,media,start,end,exclusive,"notes
    H1,FR,tv,2027-01-01,2027-07-01,yes,
    H2,FR,tv,2027-01-01,2027-07-01,yes,12"
    H3,FR,tv,2027-01-01,2027-07-01,yes,

**Right answer:** 400. Two lines inside the quotes are whole rows, so by NOTES.md the quotes are stray.

**What it did:** 201, with only H3. A report of three rows that was laid out the same way got 201, with `rows_read` 1 and nothing rejected. It should get 400 `bad_header`, or have all three rows read.

### For the owner to decide
README.md or NOTES.md allows each of these. I tried them all, and each could hurt someone.
1. **One wrong row can keep a grant from ever being ended early.** While an exclusive grant was open, ZDF reported an airing on its last day, and then replaced that report with an empty one. The contract was then named as Arte's. Ending it early still gets 409 `accepted_usage`, and nothing can lift that, so those days can't be sold again. An air date in the future counts too: one in 2098 held a grant that ends in 2099. This bears on the open question in NOTES.md. Should replaced reports, or airings that haven't happened yet, hold an end?
2. **Stray quotes also hide rows that are flawed.** In a report, two rows dated like 02/03/2027 followed a note that was a ditto mark, and the second had one too. Neither was counted or rejected. Rows with too few or too many cells vanish the same way.
3. **Exclusive rights can be sold twice under different names.** Exclusive grants of one title and window for "Worldwide", "FR" and "FR/DE" all got 201.
4. **A territory with a comma in its name is split without warning.** "Korea, Republic of" is stored as "Korea" and "Republic of". It then collides with "Moldova, Republic of", and doesn't cover a row that says "Korea, Republic of".
5. **An airing is easily counted twice.** After a move, I sent the rejected row alone, and then the whole file with `replaces`. NOTES.md offers each way, and doing both counts the row twice. The same file with other line endings was counted again too.
6. **A mistaken exclusive grant blocks its start day for good.** After it was cut to one day, a contract for the same rights from that day still got 409.
7. **A disabled manager can still withdraw a broadcaster's reports,** given their ids. A key that one had made replaced a report with an empty file.

## 2027-01-07, of 0d780b1
The code hasn't changed since the review above, so its two bugs are still open. I read the code, ran the built server, and looked where that review didn't. I tried:
- 6,000 generated reports with quoted commas and line breaks, columns in any order, and at most one damaged row
- titles that differ in spacing or case, in several scripts
- forms with extra, repeated, misspelled or cut-off parts, idempotency keys, and a rejection list sent back as a report
- managers' accounts, passwords and keys, the limit of 500 reports, and paging through the longest titles
- 60 races of eight rival contracts, 60 of four corrections, a stop while busy, and data behind a link
- uploads and downloads slowed to over a minute, and a signed document that was altered or deleted on the disk
- a million grants, contracts of 5,000 titles in 249 territories, 19 MiB rows, and running out of memory
- data that two early builds wrote, f345f86 and 60f6e00

I found one bug, in matching names.

### Bug 3: titles that differ only in spacing can each be sold exclusively
This term sheet was sent with Arte as the licensee, and got 201.

    title,territories,media,start,end,exclusive
    Mission: Impossible,FR,tv,2027-01-01,2028-01-01,yes

Then the same sheet was sent for ZDF, with the title spaced as in French: `Mission : Impossible`.

**Right answer:** 409 `collision`. NOTES.md says that titles "match whatever their case, spacing or invisible characters", and its rule 7 makes such names the same in collisions, reports and searches. README.md says so too, under "Upgrading".

**What it did:** 201, so **both broadcasters hold the film exclusively, for the same territory, medium and days.** A search for `Mission: Impossible` finds only Arte's grant. Before ZDF's contract was sent, Arte's airing of `Mission : Impossible` was rejected, and ZDF's wasn't listed as a breach.

Both of `Spider Man` and `SpiderMan` got 201 too, and so did `千と千尋の神隠し` and `千と千尋の 神隠し`. A test in src/names.tests expects a break between two words to count, so those two pairs may be meant to differ. But neither page tells a user that, and the first pair has the same words.

### For the owner to decide
These go on from the seven above. I saw each of them, and none is plainly ruled out.

8. **A misplaced `replaces` or `licensee` is ignored, with 201.** With `?replaces=ID` in the URL, or a field called `replace`, a corrected report was counted beside the first. With `?licensee=ID`, a field called `licencee` or a `licensee` column in the term sheet, an exclusive contract was stored as open, which covers every broadcaster. A further file in a field such as `annex` or `report2` is dropped the same way.
9. **Sending a contract again doesn't bring back a lost document.** I deleted its file from data/blobs, and the download got 503. The same two files then got 200, but the download still got 503, even after a restart.
10. **Adding a broadcaster twice makes two.** `{"name":"Arte"}` got 201 both times, with different ids. To one of them, the other's contracts are a rival's, and neither can be renamed or removed.
11. **The first builds' grants can still have two territories run together.** With f345f86, I stored an exclusive grant with a lone carriage return, or U+2028, between FR and DE. Today's build rejects its airings in FR, and gave 201 to a new exclusive grant for FR. Commit a4beca8 chose this, but NOTES.md doesn't say so, and the upgrade does split "IT；DE".
12. **One stray quote can spoil more than its own row, if a note has line breaks.** The one row `The 12" Single,FR,tv,2027-03-01,` with a quoted note of three lines was counted and rejected as three rows. After a row that began `"Weird Al,`, a sound and licensed row was rejected as `not_csv`, when its note began with a line break.
13. **A term sheet within the limits can take 100 seconds.** It had 5,000 exclusive grants of one title and window, each for 140 territories of its own, such as postal codes. While other writes kept coming, it got 503 after all that time. With 20 territories each, it took 11 to 13 seconds.
14. **Large contracts stay in memory.** One of 5,000 titles in 249 territories is a 4 MB sheet, and takes about 140 MB for good. With `STET_MEMORY=1G`, the fourth was stored but got 500 `unsure`, and later ones got that too and weren't stored. README.md doesn't say how much memory to allow.
15. **`GET /managers` marks a disabled manager with `shut`,** while `POST /managers` calls that field `disabled`. A script that looks for `disabled` in the list finds nobody.
