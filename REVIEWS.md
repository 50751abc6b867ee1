# Reviews

## 2027-01-07, of ae6afb1
I read the code and ran the built server. I tried:
- odd CSV files, dates, names and file names, and 2,400 generated reports with stray quotes and bad bytes, but no commas in their cells
- 4,800 random uploads, namings, moves, reports, lists of breaches and kills, against a model of my own
- 60 races of two moves, a report and a contract
- strangers, a script's key on managers' routes, and repeats
- the largest term sheets and reports, none of which took over 3 seconds
- a million rows that the build before moves wrote, with kills during the first starts
- a second server on the same data, and stored files that were cut short

I found nothing wrong with moving an end. Both bugs are in reading CSV.

### Bug 1: two stray quotes silently drop a grant or an airing, if a row also has a quoted comma
This term sheet has a ditto mark as each row's note. It was sent with Arte as the licensee.

    title,territories,media,start,end,exclusive,notes
    Night Train,"FR,DE",tv,2027-01-01,2027-07-01,yes,"
    Dawn,FR,tv,2027-01-01,2027-07-01,yes,"

**Right answer:** 400, as the sheet gets with `FR;DE`. NOTES.md allows commas between territories, and refuses a sheet if two lines of a quoted row each have a cell for every column.

**What it did:** 201, with only "Night Train". Arte's airing of "Dawn" was then rejected as `unknown_title`, and **ZDF's exclusive contract for "Dawn", for the same territory, medium and days, got 201.** The mended sheet got 409, since "Night Train" collides with its stored self.

A grant was also lost with the notes `"see annex` and `on 12"`, and with a line break between FR and DE. With no notes column, the rows `"Weird Al,FR,…` and `The 12","FR,DE",…` were stored as one grant, whose title holds the whole first row.

A report loses a row the same way:

    title,territory,medium,air_date,notes
    "I, Robot",FR,tv,2027-03-01,"
    Dawn,FR,tv,2027-03-02,"

**Right answer:** `rows_read` is 2, as it is with the title `I Robot`. SPEC.md has every row accounted for, and NOTES.md has each of these lines read by itself.

**What it did:** 201, with `rows_read` 1. The airing of "Dawn" is in no download, not even the list of breaches, though ZDF holds it exclusively.

### Bug 2: a stray quote in the header silently drops every row up to the next quote
    title,territories,media,start,end,exclusive,"notes
    H1,FR,tv,2027-01-01,2027-07-01,yes,
    H2,FR,tv,2027-01-01,2027-07-01,yes,12"
    H3,FR,tv,2027-01-01,2027-07-01,yes,

**Right answer:** 400. Two lines inside the quotes are whole rows, so by NOTES.md the quotes are stray.

**What it did:** 201, with only H3. A report of three rows that was laid out the same way got 201, with `rows_read` 1 and nothing rejected. It should get 400 `bad_header`, or have all three rows read.

### For the owner to decide
README.md or NOTES.md allows each of these. I tried them all, and each could hurt someone.
1. **One wrong row can keep a grant from ever being ended early.** While an exclusive grant was open, ZDF reported an airing on its last day, and then replaced that report with an empty one. The contract was then named as Arte's. Ending it early still gets 409 `accepted_usage`, and nothing can lift that, so those days can't be sold again. An air date in the future counts too: one in 2098 held a grant that ends in 2099. This bears on the open question in NOTES.md. Should replaced reports, or airings that haven't happened yet, hold an end?
2. **Stray quotes also hide rows that are flawed.** In a report, two rows dated like 02/03/2027 followed a note that was a ditto mark, and the second had one too. Neither was counted or rejected. Rows with too few or too many cells vanish the same way.
3. **Exclusive rights can be sold twice under different names.** Exclusive grants of one title and window for "Worldwide", "FR" and "FR/DE" all got 201.
4. **A territory with a comma in its name is split without warning.** "Korea, Republic of" is stored as "Korea" and "Republic of". It then collides with "Moldova, Republic of", and doesn't cover a row that says "Korea, Republic of".
5. **An airing is easily counted twice.** After a move, I sent the rejected row alone, and then the whole file with `replaces`. NOTES.md offers each way, and doing both counts the row twice. The same file with other line endings was counted again too.
6. **A mistaken exclusive grant blocks its start day for good.** After it was cut to one day, a contract for the same rights from that day still got 409.
7. **A disabled manager can still withdraw a broadcaster's reports,** given their ids. A key that one had made replaced a report with an empty file.
