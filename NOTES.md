# Notes

## Open questions
None.

## Rules that must always hold
1. Every event is either counted or excluded for one stated reason. None is lost, and none is counted twice, however often or late it's sent.
2. A double click counts once, and nothing that a crawler does counts.
3. Reading several versions of an article in one session counts as one unique read.
4. Use is credited to the library that held the address on that date, and never to two libraries. A statement keeps the credit as it stood, so after a range is corrected it may hold use that's now another library's.
5. A librarian sees only their own library's reports and statements. Their replies don't depend on any session that never used their library's addresses.
6. A recorded event is never edited or removed.
7. No reply has a session ID or a reader's address.
8. Apart from the catalog, nothing outside an event's own session affects whether it's counted, why it's excluded or whether it's a unique read. That includes other sessions under the same ID.
9. No session, however long, stops a report or an explanation.
10. Once acknowledged, a statement reads the same for good, names, titles and DOIs included, through late events, corrections and crashes.
11. A statement is the renewal report of one moment, even while events arrive. Each of its figures plus its change is today's.
12. A renewal report's months agree with the monthly reports. Its months, its articles and its publication years each add up to its `counted`.
13. A row's title, year and DOI always describe the same article, so it never shows another's DOI in place of its own.
14. Setting, correcting or removing a DOI changes no figure.
15. However many session IDs a library's readers use, its reports never run out of memory, and count each event once.
16. Saving a statement never makes a valid write fail.

## Other rules
The owner has decided these:
- A session is one session ID's events, in time order, until one comes more than 24 hours after the one before it. A gap of exactly 24 hours doesn't end it, nor does midnight, a month's end or a change of address. Every event keeps it going, whatever its action and whether or not it's counted. The order of arrival doesn't matter, so a late event that fills a gap joins two sessions.
- A session is a crawler's if it has more than 40 events within a minute, more than 500 within 24 hours, or more than 5,000 in all. The service doesn't guess at robots by address, so a robot with a new session ID for each request counts.
- A double click is the same action on the same version in the same session, at most 30 seconds after the last one. The first click is the one that counts.
- A read is a download. Abstract views and refusals are counted, but aren't reads.
- Dates and months are in UTC. A leap second, 23:59:60, is read as the first second of the next day.
- A session that uses two libraries' networks is judged whole. So its events at one library can turn those at the other into a double click, a crawler's or a download that isn't a unique read.
- No month is final. A late event, a corrected address range or a newly joined version changes the reports of the months that it touches. Only statements stand still.
- Session IDs and addresses are kept for good. The admin and the website are the journal's own, so it's acceptable that they can guess at one: the website by sending an event again, and an admin by giving a library a range of one address.
- A key lasts until it's revoked, even if the admin who issued it has left. A report that had begun by then is still sent.
- A statement from before there were DOIs keeps its seven-column CSV.
- A statement's `changed` follows the figures alone. Correcting a used article's year usually moves figures between publication years, but if two equally used articles swap years, it's false.
- The CSV is separated by commas, and a `;` is ordinary text.
- An article may list a version twice, and its use counts once.

These are the smaller ones:
- An event whose id belongs to a different event gets 409 `id_taken`. One dated before 1970, or more than a day ahead, gets 400. Either refuses its whole batch, and the reply's `field` says which event it was.
- Times are kept to the microsecond, and finer digits are dropped. Of two events at the same microsecond, the one whose id sorts first, byte by byte, is the earlier.
- Every event of a session counts toward the crawler limits, including double clicks and refusals.
- Event ids, session IDs and versions are compared exactly, and have 1 to 256 bytes.
- `GET /events/:id` gets 400 `odd_path` for an id that would make the path ambiguous, such as `..`, `a/./b` or one with a control character. `GET /events?id=` explains those too.
- An IPv4 address and its mapped IPv6 form (::ffff:192.0.2.7) are the same address.
- A range that shares an address and a date with any other, even the same library's, gets 409 `ranges_overlap`, which names the other.
- An article has 1 to 100 versions, and one publication year for them all. Listing another article's version gets 409 `version_taken`. To join two articles, remove one, and list its versions in the other.
- A DOI is text that starts with `10.`, has a `/` and has at most 256 bytes. It's kept exactly as sent, and two articles may share one. It isn't a version unless an article lists it as one.
- The ids of libraries, articles and statements have 1 to 100 letters, digits, `-`, `_` or `.`, and don't start with `.`. A path with any other gets 404. Names, titles and labels have 1 to 1,000 bytes.
- A report lists only the articles that have a counted event in it. A library's report also counts the excluded events from its addresses.
- If a request for the totals, a renewal report or statements has several bad parameters, the `field` is the first unknown one. The other routes ignore a parameter that they don't know.
- A renewal report's `from`, `through` or any `format` that's given twice gets 400. An unknown field in a statement's body gets 400 `unknown_name`, as in any other body.
- An empty `format` gets 400. So does any `format` on a statement's `PUT`, its changes or the list, which take no parameters.
- For a library that isn't registered, the renewal report and the statements' routes give an admin 404, even if the request is bad too.
- A statement's `PUT` checks the period first, then whether the id is in use, and last the limit of 500. So a full library can still send an id again.
- A statement's `issued_at` is when its figures were read. An event that arrives while it's being worked out is among its changes. It isn't saved if its librarian's key is revoked meanwhile.
- A statement's changes have the library's present name, and no `id` or `issued_at`.
- A statement has the DOIs that the catalog gave when it was issued, and never gains one. A row of its changes that only the statement has shows the statement's DOI, or none, even if that has since been corrected.
- A librarian gets 403 for any other library, whether or not it exists. Editors see no library's figures.
