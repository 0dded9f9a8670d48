# Notes

## Open questions
The spec is a short brief. These are the choices that most affect the numbers, for the owner to confirm.

- **What behaves like a crawler?** Here, a session with more than 40 events within a minute, or more than 500 within 24 hours. A robot that gets a new session ID for every request isn't caught: judging by address would also exclude a campus behind one proxy.
- **What is a repeated click?** Here, the same action on the same version in the same session, at most 30 seconds after the last one. The first click is the one that counts.
- **What is a read?** Here, a download. Abstract views and refusals are counted, but aren't reads.
- **When does a session end?** Here, only when the website stops using its ID. A session that crosses midnight, a month's end or two libraries' networks has one unique read of an article, which goes with its first download. One burst makes it a crawler's, even for what it did years earlier.
- **May a session be of any length?** Here, yes, but one that isn't a crawler's is judged in memory. At about two million events, the totals and every report that has the session get 507 from then on, since no event can be removed. That takes 11 years at the fastest pace that's allowed, or a website key that backdates its events. Ending sessions after a fixed time would change the counts, and refusing a session's further events would lose them.
- **May one library's figures depend on use at another?** Here, only through a session that used both networks, since it's judged whole. Its events at the other library can turn this one's into a double click, a crawler's or a download that isn't a unique read, and a librarian could notice that.
- **Whose date?** Dates and months are in UTC.
- **Is a month ever final?** Here, no. A late event, a corrected address range or a newly joined version changes the reports of the months that it touches.
- **Should session IDs and addresses be kept for good?** Here, they are, so that ranges can be corrected afterward. They can be guessed at: the website can confirm a whole event by sending it again, and an admin can give a library a range of one address and read its report.
- **When does a key end?** Here, only when it's revoked, even if the admin who issued it has left. A report that had begun by then is still sent.

## Rules that must always hold
1. Every event is either counted or excluded for one stated reason. None is lost, and none is counted twice, however often or late it's sent.
2. A double click counts once, and nothing that a crawler does counts.
3. Reading several versions of an article in one session counts as one unique read.
4. Use is credited to the library that held the address on that date, and never to two libraries.
5. A librarian sees only their own library's reports. Their replies don't depend on any session that never used their library's addresses.
6. A recorded event is never edited or removed.
7. No reply has a session ID or a reader's address.

## Other rules
- An event whose id belongs to a different event gets 409 `id_taken`. One dated before 1970, or more than a day ahead, gets 400. Either refuses its whole batch, and the reply's `field` says which event it was.
- Times are kept to the microsecond, and finer digits are dropped. Of two events at the same microsecond, the one whose id sorts first, byte by byte, is the earlier. A leap second, 23:59:60, is read as the first second of the next day.
- Every event of a session counts toward the crawler limits, including double clicks and refusals.
- Event ids, session IDs and versions are compared exactly, and have 1 to 256 bytes.
- `GET /events/:id` gets 400 `odd_path` for an id that would make the path ambiguous, such as `..`, `a/./b` or one with a control character. `GET /events?id=` explains those too.
- An IPv4 address and its mapped IPv6 form (::ffff:192.0.2.7) are the same address.
- A range that shares an address and a date with any other, even the same library's, gets 409 `ranges_overlap`, which names the other.
- An article has 1 to 100 versions, and one publication year for them all. Listing another article's version gets 409 `version_taken`. To join two articles, remove one, and list its versions in the other.
- The ids of libraries and articles have 1 to 100 letters, digits, `-`, `_` or `.`, and don't start with `.`. Names, titles and labels have 1 to 1,000 bytes.
- A report lists only the articles that have a counted event in it. A library's report also counts the excluded events from its addresses.
- `GET /totals` ignores an unknown or empty parameter, so `/totals?to=2026-06` has no last month.
- A librarian gets 403 for any other library, whether or not it exists. Editors see no library's figures.
