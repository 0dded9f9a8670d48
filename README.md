# Journal readership counts

Libraries decide whether to renew a journal by how much it gets read, and this HTTP service tells them. The journal's website posts each abstract view, download and refusal. The service removes double clicks and crawlers, joins the versions of each article, and credits the use to the library that held the reader's address. Librarians get their own library's reports, and editors get totals by article and publication year.

## A first report
You need `stet`, `curl` and `python3`. From the project's folder, build the service and start it on an empty data folder, with a new token for its admin.

```sh
stet build
ADMIN=$(head -c 24 /dev/urandom | base64)
ADMIN_TOKENS="root:$ADMIN" DATA=$(mktemp -d) tmp/main &
curl -s --retry 10 --retry-connrefused 127.0.0.1:8080/healthz

call() { curl -s -w '\n' -H "Authorization: Bearer $ADMIN" -X "$1" "127.0.0.1:8080$2" --json "$3"; }
get() { curl -s -H "Authorization: Bearer $ADMIN" "127.0.0.1:8080$1"; }
```

Register a library, its addresses and an article that has two versions. Then post three downloads by one reader, who double-clicks on the first version and later opens the second.

```sh
call PUT /libraries/eth '{"name": "ETH Library"}'
call POST /libraries/eth/ranges '{"addresses": "192.0.2.0/24", "from": "2026-01-01"}'
call PUT /articles/knots '{"title": "On knots", "publication_year": 2025, "versions": ["knots.v1", "knots.v2"], "doi": "10.5555/knots"}'
call POST /events '{"events": [
  {"id": "1", "session": "s", "at": "2026-12-01T09:00:00Z", "action": "download", "version": "knots.v1", "address": "192.0.2.7"},
  {"id": "2", "session": "s", "at": "2026-12-01T09:00:01Z", "action": "download", "version": "knots.v1", "address": "192.0.2.7"},
  {"id": "3", "session": "s", "at": "2026-12-01T09:05:00Z", "action": "download", "version": "knots.v2", "address": "192.0.2.7"}]}'
```

Now ask for the library's report of that month.

```sh
get /libraries/eth/reports/2026-12 | python3 -m json.tool
```

It has two downloads, which are one unique read, and it leaves out the double click.

```json
{
    "library": "eth",
    "library_name": "ETH Library",
    "month": "2026-12",
    "events": 3,
    "counted": {
        "abstract_views": 0,
        "downloads": 2,
        "unique_reads": 1,
        "refusals": 0
    },
    "excluded": {
        "crawler": 0,
        "double_click": 1,
        "unknown_version": 0
    },
    "articles": [
        {
            "id": "knots",
            "title": "On knots",
            "publication_year": 2025,
            "counted": {
                "abstract_views": 0,
                "downloads": 2,
                "unique_reads": 1,
                "refusals": 0
            },
            "doi": "10.5555/knots"
        }
    ]
}
```

The same use can be had for a whole year, as a spreadsheet.

```sh
get '/libraries/eth/usage?from=2026-01&through=2026-12&format=csv'
```

```csv
article,title,publication_year,abstract_views,downloads,unique_reads,refusals,doi
knots,On knots,2025,0,2,1,0,10.5555/knots
```

To let a librarian read these, issue them a key. The reply has their own bearer token, which is shown only once. The second line stops the service.

```sh
call POST /keys '{"label": "Ada at ETH", "role": "librarian", "library": "eth"}'
kill $!
```

## How events are counted
A *session* is one session ID's events, in time order, until one comes more than 24 hours after the one before it. That one starts a new session, and nothing else does, not even midnight or a change of address. Every event keeps its session going, whether or not it's counted. Only the events' own times matter, so a late event that fills a gap joins two sessions.

An event is excluded for the first of these reasons that applies, and is otherwise counted.

| Reason | When it applies |
|-|-|
| `crawler` | Its session ever has more than 40 events within a minute, more than 500 within 24 hours, or more than 5,000 in all. That takes in every event, even double clicks and refusals. |
| `double_click` | Its session had the same action on the same version at most 30 seconds before it. So the first click is the one that counts. |
| `unknown_version` | No article in the catalog lists its version. It's counted as soon as one does. |

The service doesn't guess at robots by address, so a robot with a new session ID for each request is counted.

A session's first download of an article, in any version, is also a *unique read*. Abstract views and refusals are counted, but they aren't reads.

An event is credited to the library that held its address on its date. If none did, it's only in the editors' totals. Dates and months are in UTC.

## Reports and statements
A librarian can read a *monthly report*, or a *renewal report* of up to 36 months. Reports are worked out from the saved events each time, so no month is ever final. A late event, a corrected address range or a newly joined version changes the months that it touches.

Only a *statement* stands still. It's a renewal report that was saved as it stood, with its names, titles and DOIs. Its *changes* are today's figures minus its own. A row of the changes takes its title, year and DOI from today's report if the article is in it, and otherwise from the statement. Articles are matched by id alone, so two articles that have had one id share a row there.

An article may have a *DOI*, which is only a label, and changes no figure. Wherever a JSON reply has an article's title, it has its `doi` too, if there is one.

A renewal report or a statement can be had as CSV, with a line for each article. The last column is the DOI, which is empty if there's none. A statement that was issued before there were DOIs doesn't have that column. An id or a title that a spreadsheet could run as a formula gets `'` in front. Open the file as separated by commas: a `;` is ordinary text, so a spreadsheet that splits there could run part of a title.

## Settings
The service reads these environment variables. It speaks plain HTTP, so put it behind a proxy for TLS.

| Variable | What it sets |
|-|-|
| `ADMIN_TOKENS` | Each admin's `name:token`, with commas between them. It's required. |
| `DATA` | The folder for its data, which is `data` unless you set it. |
| `HOST`, `PORT` | Where it listens, which is 127.0.0.1 and 8080 unless you set them. |
| `HOSTS` | The public names by which it's called. |
| `STET_MEMORY` | The most memory that it may use, such as `2G`. |

## Routes
An admin may call them all. `GET /healthz` needs no key.

| Route | Who else | What it does |
|-|-|-|
| `POST /events` | website | Records up to 1,000 events, all or none. `action` is `abstract_view`, `download` or `refusal`. It's safe to send an event again. |
| `GET /events/:id`, `GET /events?id=` | website | Says how an event was counted, or why it wasn't. The second form takes any id, even one that a path can't hold. |
| `GET /libraries/:library/reports/:month` | its librarians | Gives a month's use, in all and by article. |
| `GET /libraries/:library/usage?from=&through=` | its librarians | Gives the renewal report, which has the use of 1 to 36 months, in all and by month, publication year and article. `format=csv` gives it as CSV. |
| `PUT`, `GET /libraries/:library/statements/:id` | its librarians | Saves the renewal report for the body's `from` and `through` as a statement, once its last month has ended, or gives the saved one. It's safe to put one again. The `GET` takes `format=csv` too. |
| `GET /libraries/:library/statements` | its librarians | Lists a library's statements. It may have 500, and none can be edited or removed. |
| `GET /libraries/:library/statements/:id/changes` | its librarians | Gives a statement's changes, in the rows that differ, and says whether anything has `changed`. |
| `GET /totals?from=&through=` | editors | Gives the journal's use, by article and publication year. A month that's left out or empty is no limit. |
| `PUT`, `DELETE /articles/:article` | website | Sets an article and its whole list of versions, or removes it. The optional `doi` starts with `10.`, has a `/` and has at most 256 bytes. Leaving it out, or sending `null`, removes it. |
| `GET /articles`, `GET /articles/:article` | any key | Gives the catalog, or one article. For more of the list, pass its `next` as `?cursor=`. |
| `GET /libraries/:library`, `GET /libraries/:library/ranges` | its librarians | Gives a library, or its ranges. |
| `GET /libraries`, `PUT /libraries/:library` | | Lists the libraries, or registers or renames one. |
| `POST /libraries/:library/ranges` | | Adds a range, which is a network, `first-last` or one address, in IPv4 or IPv6. Its dates `from` and the optional `through` are both included. |
| `PUT`, `DELETE /libraries/:library/ranges/:id` | | Ends or corrects a range, or removes one that was never held. |
| `GET`, `POST /keys`, `DELETE /keys/:id` | | Lists, issues and revokes keys. `role` is `website`, `editor` or `librarian`. |

The totals, the renewal report and the statements' routes answer an unknown parameter with 400, and give its name as the `field`. NOTES.md has the other refusals and the finer rules.

## Limits
- A report or an explanation is given up after 10 minutes. At the speeds that we've measured, that takes over a hundred million events. Three million events fill about 1 GB of disk, and their totals take about 3 s, whatever the period. A renewal report of 1,700,000 events takes about 13 s.
- Very heavy posting can make a long report start again, within the same 10 minutes. At 10,000 events a second that happens about once a minute, so a report that needs over a minute may then run out of time.
- A library's report holds its readers' session IDs in up to 128 MB, or a sixteenth of `STET_MEMORY` if that's less. That's about 1,100,000 UUIDs. With more, it reads the whole journal's events instead, as the totals do, which takes about 13 s for nine million.
- Statements are saved one at a time, and other writes wait while one is. Behind statements of 80,000 articles, the longest wait was about 5 s.
- If a new build indexes events differently, its first start answers nothing for about 15 s for each million events.

## What's proved, and what's only tested
`stet prove` checks the proofs, and `stet test --scripts` runs the tests. The proofs start from an empty data folder, and trust the store to give back what was saved. They cover the requests that finish, and don't show that a request does.

### Proved
- **Counting.** Each event in a report is counted or excluded by the rules above, judged against the whole of its session. Apart from the catalog, nothing outside that session affects it, not even another session with the same ID. An explanation of an event follows the same rules, and for a counted one it names the library that held the address, if any did.
- **Sessions.** A session has one ID's events, and no silence of more than 24 hours. Two events of one ID that are at most 24 hours apart are in the same session, and no event is in two.
- **Unique reads.** A session is never two unique reads of one article. Unless it's a crawler's, it's one unique read of each article that it downloads.
- **Versions.** A version's use goes to an article that lists it, and a version is unknown only if no article does.
- **The totals.** They have each of the period's events once, and no others.
- **A library's reports.** They have only events of their own months, from addresses that the library held on those dates, and none twice. They have all such events, provided that the search for their session IDs misses none. That search is only tested. No event belongs to two libraries' reports or to two months', though a statement keeps the credit as it stood.
- **Adding up.** Each figure counts just its own events, in all, for each article and for each month. Counted and excluded events add up to `events`, and a publication year's row adds up that year's articles. A renewal report's articles add up to its `counted`, and so do its publication years.
- **Saved data.** No route edits or removes an event, or saves one under the wrong session ID or time. None removes a library, saves two ranges that share an address on a date, or alters a saved statement.
- **Memory.** However long a session is, only about 5,000 of its events are kept waiting to be counted. However many session IDs a library's readers use, those that its report is given to hold take at most 128 MB, by our estimate of an ID's size.

For the next five, the step is proved, and it's only tested that the routes take that step and use its answer.
- **Recording.** An event is either saved, or refused because its id was found to be a different event's. Nothing else is added.
- **Titles, years and DOIs.** A report's row gets all three from its own article in the catalog. A row of a statement's changes gets all three from today's row with that id, or else from the statement's.
- **Periods.** A renewal report's or a statement's period passes its check just when it has 1 to 36 months.
- **Changes.** Each of a statement's figures for the whole period, plus its change, is today's.
- **Roles.** The check for a librarian, the website or an editor lets in that role and an admin, and nobody else. A librarian is let in only to their own library.

The service also checks on every change, as it runs, that no two events share an id and that no two articles list one version.

### Only tested
- **Requests and replies.** The tests cover reading each request, saving what it asked for, refusing a bad one and writing the reply, including the CSV. They compare the whole service with a simple model, while events arrive and ranges and the catalog are corrected.
- **Searches.** They cover finding an event by its id, and finding just a library's own session IDs by date and address.
- **Access.** They cover signing in, looking up a key's role, and which role each route requires.
- **Privacy.** They call every route, and find no session ID or reader's address in any reply. A librarian's replies are the same whatever other libraries' readers do in sessions of their own, though a reply can be slower if one of its session IDs has a long history elsewhere. NOTES.md says what can still be guessed.
- **Renewal reports.** One lists each of its months once, so that they add up to its `counted`. When readers come back each month, it takes no longer than the monthly reports do together.
- **Statements.** One is of a single moment, and reads back as it was issued, even if that was before there were DOIs. The tests also cover the rules for its id and its last month, the limit of 500, and its changes by month, publication year and article.
- **DOIs.** The right ones are accepted, and each is sent back exactly as it came. Setting, correcting or removing one changes no figure.
- **Failures.** An acknowledged event or statement survives crashes, power loss and a full disk. An event is counted once when it's retried, or posted by several callers at once.
- **Large journals.** The service answers with a session of 2,200,000 events, with 9,000,000 session IDs under heavy posting, and with 80,000 articles that have the longest titles and DOIs. No write fails while statements of that size are saved. These are the scripts in slow/, which have to be run by hand. Those in test/ try smaller journals.
