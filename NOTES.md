# Notes

## Open questions
The spec is a short brief. These are the choices that most affect the numbers, for the owner to confirm.

- **What behaves like a crawler?** Here, a session with more than 40 events within a minute, or more than 500 within 24 hours. A robot that gets a new session ID for every request isn't caught: judging by address would also exclude a campus behind one proxy.
- **What is a repeated click?** Here, the same action on the same version in the same session, at most 30 seconds after the last one. The first click is the one that counts.
- **What is a read?** Here, a download. Abstract views and refusals are counted, but aren't reads.
- **When does a session end?** Here, only when the website stops using its ID. A session that crosses midnight, a month's end or two libraries' networks has one unique read of an article, which goes with its first download.
- **Whose date?** Dates and months are in UTC.
- **Is a month ever final?** Here, no. A late event, a corrected address range or a newly joined version changes the reports of the months that it touches.

## Rules that must always hold
1. Every event is either counted or excluded for one stated reason. None is lost, and none is counted twice, however often or late it's sent.
2. A double click counts once, and nothing that a crawler does counts.
3. Reading several versions of an article in one session counts as one unique read.
4. Use is credited to the library that held the address on that date, and never to two libraries.
5. A librarian sees only their own library's reports.
