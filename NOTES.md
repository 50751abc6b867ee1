# Notes

## Open questions about the spec
- **Whose grant covers a row?** The spec's grants name no licensee, so any stored grant covers any broadcaster's row, even a grant that is exclusive to someone else.
- **Does one bad grant reject its whole contract?** Here it does, since the signed document would be a trace of the rejected grant. The reply lists the grants at fault, so the manager can mend the term sheet and send it again.
- **Is a new exclusive grant rejected by a stored one that isn't exclusive?** The summary mentions only stored exclusive grants, but the rule says "if either grant is exclusive". The rule is followed.
- **Do territories or media contain one another?** The spec gives no list, so they are plain names. "Worldwide" doesn't contain "FR", and "UK" isn't "GB". The team has to agree on one set of names.
- **Can a grant be corrected or ended early?** The spec has no way to, so a stored grant is final, even a mistaken exclusive one.

## Rules that must always hold
1. A usage row is accepted if, and only if, one stored grant covers its title, territory, medium and air date. A window counts its start day, but not its end day.
2. Two grants for the same title and medium never share both a territory and a day if either is exclusive.
3. A report's accepted and rejected rows together account for every row read, and each rejection has a reason.
4. A rejected grant leaves no trace in the store.
5. A stored grant keeps its signed contract, and nothing that was acknowledged is lost or changed.
6. Only managers see or add grants, and only they see reports. A broadcaster's key only sends that broadcaster's reports, and only until it's revoked.
