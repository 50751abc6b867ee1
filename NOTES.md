# Notes

## Open questions about the spec
- **Is a lone CR a line break in the rule for rows of several lines?** The ticket doesn't say. Some programs end their rows with one, and stray quotes could hide those rows, so it counts as one there and in a header. The cost is that a quoted cell with both a comma and a lone CR is turned away.

## Rules that must always hold
1. A usage row is accepted if, and only if, one stored grant covers its title, territory, medium and air date, and that grant's contract is open or the broadcaster's own. The licensees that count are those when the report is stored, even if one changes during the upload. A window counts its start day, but not its end day. The ends that count are also those when the report is stored, and an accepted row stays covered by the grant that it's recorded under.
2. Two grants for the same title and medium never share both a territory and a day if either is exclusive. The one exception is two grants that an earlier build stored, under names that it told apart. A move never gives even those two another day to share.
3. A report's accepted and rejected rows together account for every row read, and each rejection has a reason.
4. A rejected grant leaves no trace in the store.
5. A stored grant keeps its signed contract, and nothing that was acknowledged is lost or changed, except that a grant's end can be moved.
6. Only managers see or add grants, move their ends and name licensees, and only they see reports and breaches. A broadcaster's key only sends that broadcaster's reports, and only until it's revoked.
7. Names that differ only in the ways listed below are the same name everywhere: in collisions, reports and searches, and in data that an earlier build stored.
8. A report is replaced at most once, only by its own broadcaster, and its rows and counts never change.
9. One broadcaster's file never has accepted rows in two listed reports.
10. Other broadcasters' contracts make no difference to a report's counts or its rejection list.
11. Naming a licensee changes no grant's terms, no stored report and no earlier naming. A licensee is a stored broadcaster, and can be corrected but never taken off.
12. A move changes only that one grant's end. Its other terms, the signed document, the licensee, other grants and stored reports stay as they were.
13. No end that a grant has had is ever lost from its history.
14. A request to move an end that doesn't get 200 changes nothing. But if the disk fails or the server stops while a move is being saved, it may be saved, whole, without its 200. Sending it again is safe.
15. No stray quote makes a row vanish: it's stored or counted, or its whole file is refused. What counts as a row goes by README.md's rule for rows of several lines.
16. No broadcaster is added under a name that a stored one has.

## Other rules
- An open contract's grants cover any broadcaster's row, even if they're exclusive.
- A licensee's id has to match exactly, with no spaces around it. An unknown licensee's 400 comes before an unknown contract's 404. A `PUT` whose `licensee` is null or left out gets a plain 400.
- In a search, an empty `licensee` is the same as none being sent, and keeps every grant.
- Apart from its end, a stored grant is final, even a mistaken exclusive one. It always keeps at least its start day.
- A move's body may have no field but `end`. An end that isn't after the start gets its 400 before any 409.
- Territories and media are plain names, and none contains another. "Worldwide" doesn't contain "FR", and "UK" isn't "GB", so the team has to agree on one set of names.
- Titles, territories and media match whatever their case or invisible characters, and as if they had no spaces. These match too, while other accents and punctuation count:
  - ‘ ’ ‚ ‛ ʼ ′ ´ and \` match the plain apostrophe, and “ ” „ ‟ and ″ match the plain double quote.
  - The dashes U+2010 to U+2015 and the minus U+2212 match the hyphen, and … matches three full stops.
  - The full-width forms U+FF01 to U+FF5E match their plain ones.
  - I, i, İ and ı are one letter, so a dot above an i never counts.
- A name is shown as it was written, and may take 1,000 bytes as it was written.
- In a term sheet, semicolons and commas, plain or full-width, and line breaks all separate a cell's territories or media, so those names can't contain one. A cell may list 1,000.
- If an earlier build stored "IT；DE" as one territory or medium, its grant still shows that. It covers IT and DE, and still covers a row that says "IT；DE".
- A grant's end has to be after its start, and `exclusive` can't be left blank. The first such mistake refuses the whole contract with 400.
- One grant that collides refuses its whole contract. A new exclusive grant collides with a stored one even if that isn't exclusive.
- The grants of one term sheet can't collide with each other. A refusal lists each line that collides with a stored grant, or with an earlier line that isn't itself listed, so the sheet would be accepted without them. If a listed line is mended and not removed, the sheet may be refused again. It names one collision for each, and leaves out `with_contract` if the other grant is in the same sheet.
- An upload that has its files also gets `unknown_field` for a text field with a file's name, and for any file input that was left empty. Other routes ignore a URL's unknown parameters.
- The signed document may be any file that isn't empty. Each manager may store 100 GiB of them.
- A refused contract's document isn't saved, unless the contract, naming or move that it's refused for was stored during its upload. Then it's deleted at once. If the disk won't delete it, or an upload is cut short while it's being saved, the file can stay in data/blobs until the next start at which the store has a contract. After a power loss during an upload, it can stay for good. No row or route leads to it.
- Sending the same document and term sheet again returns the stored contract with 200, unless the upload gets a 400, or names a licensee that isn't that contract's present one.
- A report's row that can't be read is rejected by itself, and is listed as it was sent. A line that's empty or has only spaces isn't a row. A bad header refuses the whole report with 400.
- Lines are numbered by their LFs. So a report's line that has both a comma and a lone CR in a quoted cell is one `not_csv` row.
- A term sheet's mistake is named by the line on which its row starts.
- A script is told how many of its rows were accepted, but not which or why. So a report of one row does tell it whether it may air that, under its own contract or an open one.
- Identical rows in a report are separate airings. Rows aren't compared with those of other reports.
- A report's form and file are read before the report that `replaces` names is looked up, so a 400 comes before a 404 or a 409. `replaces` gets 400 if it's sent twice, or as a file.
- `replaced_by` is the report that directly replaced this one, even if that has been replaced too. A report leaves out `replaces` and `replaced_by` where it has none.
- A row's verdict goes by the grants and licensees at the moment that its report is stored, whatever its air date, and then stands. After a late contract, naming or move, the broadcaster sends the whole file again with `replaces`, or just the rejected rows without it.
- The downloads put a ' before a name that a spreadsheet would run or change, such as 9-1-1. It has to be taken off before that row is sent again.
- If several grants cover a row, it's recorded under the broadcaster's own before an open one, and then under the one that was stored first.
- A breach is a readable row, accepted or rejected, that another broadcaster's exclusive grant covers at the time of the download. It's listed once, under the first such grant that was stored.
- A broadcaster may try to send 500 reports in 24 hours. A restart begins the count again.
- Four reports are judged at a time, and one for each broadcaster. A report that has waited five minutes for its turn gets 503.
- A key outlasts the manager who made it. That manager saw it, and can send and replace its broadcaster's reports until someone revokes it.
- Making a key needs no password in the first ten minutes after logging in.
