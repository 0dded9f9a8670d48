# Journal readership counts

An HTTP service that turns a mathematics journal's access events into usage reports. The website posts abstract views, downloads and refusals. Librarians get their own monthly reports, renewal reports and statements, and editors get totals by article and publication year.

## How events are counted
A *session* is one session ID's events, in time order, until one comes more than 24 hours after the one before it. That one starts a new session. Only the events' own times matter, so a late event that fills a gap joins two sessions.

An event is excluded for the first of these reasons that applies, and is otherwise counted.

| Reason | When |
|-|-|
| `crawler` | Its session ever has more than 40 events within a minute, more than 500 within 24 hours, or more than 5,000 in all |
| `double_click` | Its session had the same action on the same version in the 30 seconds before it |
| `unknown_version` | No article in the catalog lists its version. It's counted as soon as one does |

The service doesn't guess at robots by address, so a robot with a new session ID for each request is counted.

A session's first download of an article, in any version, is also a *unique read*. An event is credited to the library that held its address on its date, in UTC. If none did, it's only in the editors' totals.

Reports are worked out from the saved events each time, so they follow late events and corrections. Only a *statement* stands still. It's a renewal report that was saved as it stood, names, titles and DOIs included.

An article may have a *DOI*, which is only a label, and changes no figure. Wherever a JSON reply has an article's title, it has its `doi` too, if there is one.

A row of a statement's changes takes its title, year and DOI from today's report if the article is in it, and otherwise from the statement. Articles are matched by id alone, so two articles that have had one id share a row there.

## Running it
Build it with `stet build`, and start it with an admin's name and token:

    export ADMIN=$(head -c 24 /dev/urandom | base64)
    ADMIN_TOKENS="root:$ADMIN" tmp/main &

`HOST` (127.0.0.1), `PORT` (8080) and `DATA` (the folder `data`) are optional. It speaks plain HTTP, so put it behind a proxy for TLS, and list its public names in `HOSTS`. If a build indexes events differently from the one before it, its first start rebuilds the index, and answers nothing for about 15 s for each million events.

    call() { curl -s -w '\n' -H "Authorization: Bearer $ADMIN" -X "$1" "127.0.0.1:8080$2" ${3:+--json "$3"}; }

    call PUT /libraries/eth '{"name": "ETH Library"}'
    call POST /libraries/eth/ranges '{"addresses": "192.0.2.0/24", "from": "2026-01-01"}'
    call PUT /articles/knots '{"title": "On knots", "publication_year": 2025, "versions": ["knots.v1", "knots.v2"], "doi": "10.5555/knots"}'
    call POST /events '{"events": [
      {"id": "1", "session": "s", "at": "2026-12-01T09:00:00Z", "action": "download", "version": "knots.v1", "address": "192.0.2.7"},
      {"id": "2", "session": "s", "at": "2026-12-01T09:00:01Z", "action": "download", "version": "knots.v1", "address": "192.0.2.7"},
      {"id": "3", "session": "s", "at": "2026-12-01T09:05:00Z", "action": "download", "version": "knots.v2", "address": "192.0.2.7"}]}'

    call GET /libraries/eth/reports/2026-12    # 2 downloads, 1 unique read and 1 double click
    call GET '/libraries/eth/usage?from=2026-01&through=2026-12&format=csv'
    call PUT /libraries/eth/statements/2026 '{"from": "2026-01", "through": "2026-12"}'
    call GET /libraries/eth/statements/2026/changes
    call GET '/totals?from=2026-01&through=2026-12'
    call GET /events/2                         # {"status":"excluded","reason":"double_click"}
    call POST /keys '{"label": "Ada at ETH", "role": "librarian", "library": "eth"}'

The last reply has the librarian's own bearer token, which is shown only once.

## Routes
An admin may call them all.

| Route | Who else | What it does |
|-|-|-|
| `POST /events` | website | Records up to 1,000 events, all or none. `action` is `abstract_view`, `download` or `refusal`. It's safe to send an event again |
| `GET /events/:id`, `GET /events?id=` | website | Says how an event was counted, or why it wasn't. The second form takes any id, even one that a path can't hold |
| `GET /libraries/:library/reports/:month` | its librarians | A month's use, in all and by article |
| `GET /libraries/:library/usage?from=&through=` | its librarians | The renewal report: the use of 1 to 36 months, in all and by month, publication year and article. `format=csv` gives its articles for a spreadsheet |
| `PUT`, `GET /libraries/:library/statements/:id` | its librarians | Saves the renewal report for `from` and `through` as a statement, once its last month has ended, or gives the saved one. It's safe to put one again. The `GET` takes `format=csv` too |
| `GET /libraries/:library/statements` | its librarians | Lists a library's statements. It may have 500, and none can be edited or removed |
| `GET /libraries/:library/statements/:id/changes` | its librarians | Today's figures minus the statement's, in the rows where they differ, and whether any has `changed` |
| `GET /totals?from=&through=` | editors | The journal's use, by article and publication year. A month that's left out or empty is no limit. Any other parameter gets 400, with its name as the `field` |
| `PUT`, `DELETE /articles/:article` | website | Sets an article and its whole list of versions, or removes it. The optional `doi` starts with `10.`, has a `/` and has at most 256 bytes. Leaving it out, or sending `null`, removes it |
| `GET /articles`, `GET /articles/:article` | any key | The catalog. For more of the list, pass its `next` as `?cursor=` |
| `GET /libraries/:library`, `GET /libraries/:library/ranges` | its librarians | A library, and its ranges |
| `GET /libraries`, `PUT /libraries/:library` | | Lists the libraries, and registers or renames one |
| `POST /libraries/:library/ranges` | | Adds a range: a network, `first-last` or one address, in IPv4 or IPv6. `from` and the optional `through` are both included |
| `PUT`, `DELETE /libraries/:library/ranges/:id` | | Ends or corrects a range, or removes one that was never held |
| `GET`, `POST /keys`, `DELETE /keys/:id` | | Lists, issues and revokes keys. `role` is `website`, `editor` or `librarian` |

`GET /healthz` needs no key. The renewal report and the statements' routes refuse unknown parameters as `/totals` does.

The CSV has a line for each article, and its last column is the DOI, which is empty if there's none. A statement that was issued before there were DOIs reads as it always has, without that column. An id or a title that a spreadsheet could run as a formula gets `'` in front. The CSV is separated by commas, and formulas are guarded against only when it's opened that way. A `;` is ordinary text, so a spreadsheet that splits there could run part of a title.

With three million events saved (1 GB on disk), one library's month of a few hundred events took 20 ms. The editors' totals read every event whatever the period, and took under 3 s. A library's report reads the whole history of each of its readers' session IDs, which took 1 s for an ID with 2,200,000 events. A report or an explanation is given up after 10 minutes, which at these speeds takes over a hundred million events. The store may end a long read when it compacts its files, and the service then starts that read again, within the same 10 minutes. Posting 10,000 events a second caused that about once a minute, so a report that needs over a minute may run out of time under such a load.

A library's report holds its session IDs in up to 128 MB, or a sixteenth of `STET_MEMORY` if that's less. That's about 1,100,000 UUIDs, or 400,000 IDs of 256 bytes. If it has more, as when a robot takes a new one for each request, it reads every event in the journal instead, as the totals do. That took 13 s for 9,000,000 UUIDs, and 6 s for 3,500,000 IDs of 256 bytes. At that speed the 10 minutes would come at about 500,000,000 session IDs of one event each, counting the whole journal's, and sooner if the disk is slow.

A renewal report reads each session ID once, however many months it's in. For a library with 1,700,000 events in 600,000 sessions it took 13 s, about as long as its 36 monthly reports, and so did a statement. A statement of 5,000 articles with 1,000-byte titles took 0.3 s, and one of 80,000 took 2 s. Statements are saved one at a time, and other writes wait while one is. Behind those of 80,000 articles, the longest wait was about 5 s.

## What's proved, and what's tested
The proofs take the store's word for what its tables hold, and start from an empty data folder. They cover the requests that finish, and not that a request does.

Proved of the counting:
- Each event that's read from the log gets its own verdict, by the rules above, judged against the whole of its session. That holds for a long crawler's session too, which is never held whole.
- A session has one ID's events, and no silence of more than 24 hours. Two events of one ID that are at most 24 hours apart are in the same session, and no event is in two.
- Apart from the catalog, nothing outside an event's own session affects its verdict, even under the same ID.
- However long a session is, reading the log keeps at most 5,001 events from one step to the next.
- However many session IDs a library's readers use, the ones that its report is given to hold take at most 128 MB, at 80 bytes each besides their own.
- A session is never two unique reads of one article. Unless it's a crawler's, it's one unique read of each article that it downloads.
- A version's use goes to an article that lists it. A version is unknown only if no article does.
- The editors' totals have each of the period's events once, and no others.
- A library's monthly or renewal report has only its own events: those of its months, from addresses that it held on their dates. It has none twice. So another library's readers can affect it only through a session that used both networks.
- That report has all of the library's events, *provided that* their sessions are found. Finding them is only tested. A report with too many IDs to hold needn't find them, and has all of its events.
- No event belongs to two libraries' reports, or to two months'. That doesn't cover statements, which keep the credit as it stood.
- Each figure counts just its own events, in all and in each article's row. Counted and excluded events add up to `events`, and a publication year's row adds up that year's articles.
- Each month's row in a renewal report counts just that month's events, by the same rules as its monthly report. The report's articles and its publication years each add up to its `counted`.
- When the service explains an event, it gives that event's verdict. For a counted one it names the library that held the address, if any did.

Proved of every route:
- None edits or removes an event, saves one under the wrong session or time, removes a library, or saves two ranges that share an address on a date.
- None edits, removes or adds to what's saved of a statement.

Proved of single steps, though it's only tested that the routes take them and use their answers:
- Recording an event either leaves it in the log, or refuses it because its id found a different one. It adds nothing else.
- Each row of a report gets its title, year and DOI from its own article in the catalog, and no DOI if that has none.
- Each row of a statement's changes has the title, year and DOI of one row with its id: today's if there is one, and otherwise the statement's.
- A renewal report's or a statement's period passes its check just when it has 1 to 36 months.
- Each of a statement's figures for the whole period, plus its change, is today's.
- The check for a librarian, the website or an editor lets in that role and an admin, and nobody else. A librarian is let in only to their own library.

Checked on every change, as the service runs: no two events share an id, and no two articles list one version.

Only tested:
- That the built server answers with a session of 2,200,000 events saved. That's slow/longest_session.py, which the gate doesn't run.
- That a library's reports fit in memory with 9,000,000 session IDs. That's slow/most_sessions.py, and the gate runs test/many_sessions.py, with 300,000 on a small server.
- That a read which the store ends is started again. slow/most_sessions.py makes the store do that.
- That it answers with reports of 80,000 articles that have the longest titles and DOIs. That's slow/widest_report.py, which the gate doesn't run either.
- That no kind of write fails while such statements are saved, one after another or 36 at once. That's slow/busy_writers.py, which is outside the gate too.
- Finding an event by its id, and a library's sessions by date and address, since a proof can't see into the disk's indexes.
- The two ends of each route: reading the request and its addresses, saving what it asked for, passing on its months or refusing a misspelled one, and copying the figures and DOIs into the reply. The whole server is compared with a plain model, while events arrive and ranges and the catalog are corrected.
- That a librarian's replies are the same whatever other libraries' readers do in sessions of their own, and that no reply has a session ID or a reader's address. The tests call every route, and check that a library's report reads no session ID but its own readers', unless those are too many to hold. It's still slower if such an ID has a long history elsewhere, as any reply can be while the server is busy. NOTES.md says what can still be guessed.
- That a renewal report lists each of its months once, so that they add up to its `counted`, and that it takes no longer than they do when readers come back each month.
- A statement's changes by month, publication year and article, and `changed`. The subtraction is proved, but not that it's given the right rows. Every figure is checked against the model's reports.
- That a statement is of one moment, reads back as it was issued, and survives crashes, power loss and a full disk.
- The rules for a statement's id and its last month, the limit of 500, and the CSV.
- Which DOIs are accepted, that one is saved and sent exactly as it came, and that setting, correcting or removing one changes no figure.
- That data from before there were DOIs still opens, and its statements read the same in both formats. That's test/before_dois.py.
- Signing in, looking up a key's role, and which role each route requires.
- That an acknowledged event survives crashes, power loss and a full disk, and is counted once when it's retried or posted by several callers at once.
