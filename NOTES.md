# Notes

## Open questions
None.

## Rules that must always hold
The top of src/main.stet says what enforces each, under the same number.

1. Every event is either counted or excluded for one stated reason. None is lost, and none is counted twice, however often or late it's sent.
2. A recorded event is never edited or removed.
3. A double click counts once, and nothing that a crawler does counts. Reading several versions of an article in one session counts as one unique read.
4. Apart from the catalog, nothing outside an event's own session affects whether it's counted, why it's excluded or whether it's a unique read. That includes other sessions under the same ID.
5. Use is credited to the library that held the address on that date, and never to two libraries. A statement keeps the credit as it stood, so after a range is corrected it may hold use that's now another library's.
6. A librarian sees only their own library's reports and statements. Their replies don't depend on any session that never used their library's addresses.
7. No reply has a session ID or a reader's address.
8. No session, however long, stops a report or an explanation, and no number of session IDs makes a report run out of memory.
9. A renewal report's months agree with the monthly reports. Its months, its articles and its publication years each add up to its `counted`.
10. A statement is the renewal report of one moment, even while events arrive. Each of its figures plus its change is today's.
11. Once acknowledged, a statement reads the same for good, names, titles and DOIs included, through late events, corrections and crashes.
12. Saving a statement never makes a valid write fail.
13. A row's title, year and DOI always describe the same article, so it never shows another's DOI in place of its own.
14. Setting, correcting or removing a DOI changes no figure.

## Other rules
These are the ones that neither SPEC.md nor README.md gives.

### Events
- An event whose id belongs to a different event gets 409 `id_taken`. One dated before 1970, or more than a day ahead, gets 400. Either refuses its whole batch, and the reply's `field` says which event it was.
- Times are kept to the microsecond, and finer digits are dropped. Of two events at the same microsecond, the one whose id sorts first, byte by byte, is the earlier.
- A leap second, 23:59:60, is read as the first second of the next day.
- Event ids, session IDs and versions are compared exactly, and have 1 to 256 bytes.
- `GET /events/:id` gets 400 `odd_path` for an id that would make the path ambiguous, such as `..`, `a/./b` or one with a control character.

### Libraries, keys and privacy
- An IPv4 address and its mapped IPv6 form (::ffff:192.0.2.7) are the same address.
- A range that shares an address and a date with any other, even the same library's, gets 409 `ranges_overlap`, which names the other.
- A session that uses two libraries' networks is judged whole. So its events at one library can turn those at the other into a double click, a crawler's or a download that isn't a unique read.
- A librarian gets 403 for any other library, whether or not it exists. Editors see no library's figures.
- A key lasts until it's revoked, even if the admin who issued it has left. A report that had begun by then is still sent, but a statement isn't saved.
- Session IDs and addresses are kept for good. The admin and the website are the journal's own, so it's acceptable that they can guess at one: the website by sending an event again, and an admin by giving a library a range of one address.

### The catalog
- An article has 1 to 100 versions, and one publication year for them all. It may list a version twice, and that version's use counts once.
- Listing another article's version gets 409 `version_taken`. To join two articles, remove one, and list its versions in the other.
- Two articles may share a DOI. It isn't a version unless an article lists it as one.

### Reports and statements
- A report lists only the articles that have a counted event in it. A library's report also counts the excluded events from its addresses.
- A statement's `PUT` checks the period first, then whether the id is in use, and last the limit of 500. So a full library can still send an id again.
- A statement's `issued_at` is when its figures were read. An event that arrives while it's being worked out is among its changes.
- A statement's changes have the library's present name, and no `id` or `issued_at`.
- `changed` follows the figures alone. Correcting a used article's year usually moves figures between publication years, but if two equally used articles swap years, it's false.

### Requests
- The ids of libraries, articles and statements have 1 to 100 letters, digits, `-`, `_` or `.`, and don't start with `.`. A path with any other gets 404. Names, titles and labels have 1 to 1,000 bytes.
- An unknown field in a body gets 400 `unknown_name`.
- If a request for the totals, a renewal report or statements has several bad parameters, the `field` is the first unknown one. The other routes ignore a parameter that they don't know.
- A `format` that's empty or given twice gets 400, and so does a renewal report's `from` or `through` that's given twice. A statement's `PUT`, its changes and the list take no parameters.
- For a library that isn't registered, the renewal report and the statements' routes give an admin 404, even if the request is bad too.
