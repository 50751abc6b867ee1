# Notes

## Rules that must always hold
1. **Only licensed usage is accepted.** A row is accepted if, and only if, one stored grant covers its title, territory, medium and air date, and that grant's contract is open or the broadcaster's own. Other broadcasters' contracts make no difference to a report's counts or its rejection list. The grants, ends and licensees that count are those when the report is stored, even if one changes during the upload. An accepted row stays covered by the grant that it's recorded under.
2. **Exclusive rights are never shared.** Two grants for the same title and medium never share both a territory and a day if either is exclusive. The one exception is two grants that an earlier build stored, under names that it told apart. A move never gives even those two another day to share.
3. **Every row is accounted for.** A report's accepted and rejected rows together are all the rows that were read, and each rejection has a reason. No stray quote makes a row of a report or a term sheet vanish: it's stored or counted, or its whole file is refused. What counts as a row goes by README.md's rule for rows of several lines.
4. **A contract is stored whole or not at all.** A stored grant keeps its signed contract, and a rejected grant leaves no trace in the store.
5. **What's stored stays as it is.** Nothing that was acknowledged is lost or changed, even a mistaken exclusive grant. There are two exceptions. Each changes just the one thing, and adds to a history that's never rewritten.
   - A contract's licensee can be named or corrected. It's always a stored broadcaster, and is never taken off.
   - A grant's end can be moved, to any day after its start that rules 1 and 2 allow. A request that doesn't get 200 moves nothing. But if the disk fails or the server stops while a move is being saved, it may be saved, whole, without its 200. Sending it again is safe.
6. **A report's file counts once.** One broadcaster's file never has accepted rows in two listed reports. A report is replaced at most once, and only by its own broadcaster.
7. **A name is the same however it's typed.** Names that match are the same name everywhere: in collisions, reports and searches, and in data that an earlier build stored. No broadcaster is added under a name that matches a stored one's.
8. **Only managers see the rights.** Only they see or add grants, move their ends, name licensees, and see reports and breaches. A broadcaster's key only sends that broadcaster's reports, and only until it's revoked.

## Other rules
### Names
- Invisible characters don't count in a name. These look-alikes match too, while other accents and punctuation count:
  - ‘ ’ ‚ ‛ ʼ ′ ´ and \` match the plain apostrophe, and “ ” „ ‟ and ″ match the plain double quote.
  - The dashes U+2010 to U+2015 and the minus U+2212 match the hyphen, and … matches three full stops.
  - The full-width forms U+FF01 to U+FF5E match their plain ones.
  - I, i, İ and ı are one letter, so a dot above an i never counts.
- A title, a territory or a medium may take 1,000 bytes as it was written. A broadcaster's name may take 200.

### Files and forms
- A lone CR counts as a line break, in the rule for rows of several lines and in a header. But lines are numbered by their LFs, so a report's line that has both a comma and a lone CR in a quoted cell is one `not_csv` row.
- An upload that has its files also gets `unknown_field` for a text field with a file's name, and for any file input that was left empty.
- A file or a text field that's sent twice gets 400, and so does a text field that's sent as a file. A file's name may take 255 bytes.

### Contracts
- The signed document may be any file that isn't empty. Each manager may store 100 GiB of them.
- In a term sheet, semicolons and commas, plain or full-width, and line breaks all separate a cell's territories or media, so those names can't contain one. A cell may list 1,000.
- A grant's end has to be after its start, and `exclusive` can't be left blank. The first mistake in a term sheet refuses the whole contract with 400, and is named by the line on which its row starts.
- The grants of one term sheet can't collide with each other. A refusal lists each line that collides with a stored grant, or with an earlier line that isn't itself listed, so the sheet would be accepted without them. If a listed line is mended and not removed, the sheet may be refused again. It names one collision for each, and leaves out `with_contract` if the other grant is in the same sheet.
- An upload's form and term sheet are checked first, and then its licensee. So any 400 comes before a repeat's 200, and before a 409.
- A refused contract's document isn't saved, unless the contract, naming or move that it's refused for was stored during its upload. Then it's deleted at once. If the disk won't delete it, or an upload is cut short while it's being saved, the file can stay in data/blobs until the next start at which the store has a contract. After a power loss during an upload, it can stay for good. No row or route leads to it.
- A licensee's id has to match exactly, with no spaces around it. An unknown licensee's 400 comes before an unknown contract's 404. A `PUT` whose `licensee` is null or left out gets a plain 400.
- A move's body may have no field but `end`. An end that isn't after the start gets its 400 before any 409.
- In a search, an empty `licensee` is the same as none being sent, and keeps every grant.

### Reports
- A row that can't be read is rejected by itself, and is listed as it was sent. A line that's empty or has only spaces isn't a row. A bad header refuses the whole report with 400.
- Identical rows in a report are separate airings. Rows aren't compared with those of other reports.
- If several grants cover a row, it's recorded under the broadcaster's own before an open one, and then under the one that was stored first.
- A script is told how many of its rows were accepted, but not which or why. So a report of one row does tell it whether it may air that, under its own contract or an open one.
- A report's form and file are read before the report that `replaces` names is looked up, so a 400 comes before a 404 or a 409.
- `replaced_by` is the report that directly replaced this one, even if that has been replaced too. A report leaves out `replaces` and `replaced_by` where it has none.
- A row that can't be read is never a breach. One that several exclusive grants cover is listed once, under the first of them that was stored.
- The downloads put a ' before a name that a spreadsheet would run or change, such as 9-1-1. It has to be taken off before that row is sent again.
- A broadcaster may try to send 500 reports in 24 hours. A restart begins the count again.
- Four reports are judged at a time, and one for each broadcaster. A report that has waited five minutes for its turn gets 503.

### Keys
- A key outlasts the manager who made it. That manager saw it, and can send and replace its broadcaster's reports until someone revokes it.
- Making a key needs no password in the first ten minutes after logging in.
