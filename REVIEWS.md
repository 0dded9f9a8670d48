# Reviews

## 2027-01-07, of d54935f
No wrong figure, lost data or leak was found. There's one small bug, which showed only at the largest size that README.md names.

### Bug: saving a very large statement makes the website's posts fail
**Input.** Library `w` holds 192.0.2.0/24. There are 80,000 articles, each with a title of 1,000 bytes and a DOI of 256, and each downloaded once from 192.0.2.7 on 2026-01-01, in a session of its own. Four clients each post one new event at a time, 10 ms apart. Meanwhile the admin puts 20 statements of `w` for 2026-01 through 2026-03, one after another, each under a new id.

**The right answer.** Every post gets 200, perhaps after a wait. Each is one valid event, and what a library saves shouldn't make it fail. With no statements being put, all of 11,356 such posts got 200.

**What it did.** Every statement got 201, but 8 of 7,123 posts got 500 `unsure`: "this needs more CPU time than a request's limit of 250 ms: it may have been done". None of those 8 events was saved, and each was recorded when it was sent again. So a website that doesn't retry, or doesn't wait for the reply, loses them.

That was on 4 cores, and it happened in each of three runs. It didn't with 80,000 titles of 80 bytes, or with 5,000 of 1,000 bytes.

### For the owner to decide
1. **A statement's changes can show one article's title with another's DOI, if an id is used again.** Issue `q1` with a download of `p`, "Primes", `10.5555/primes`. Remove `p`, and put a different article as `p`: "Sieves", with other versions and `10.5555/sieves`. The changes of `q1` then have `p`, "Primes", with -1 download and `10.5555/sieves`. A librarian who matches by DOI takes the download from the wrong article. NOTES.md allows this, since it knows an article by its id, but it reads as a breach of rule 13. Should a row's title and DOI always come from the same place?
2. **A corrected DOI comes back once its article is removed.** Issue `q1` while `k` has a wrong DOI, correct it, and then remove `k`, as is done to join two articles. The changes show the wrong DOI again, as NOTES.md says they will.
3. **A statement from before there were DOIs has a CSV of seven columns,** so an import that expects eight may refuse it. That's the open question in NOTES.md.
4. **Correcting years isn't always a change, though NOTES.md says that it is.** If two articles with the same figures swap publication years, `changed` is false. No figure differs, so it's probably NOTES.md that should be reworded.

### What was tried
All of it was on the built server.
- 80 random histories, with 150,000 events in all, against a separate model. They had the edges of each crawler limit, of 30 seconds and of 24 hours, ties, time zones, late and repeated events, corrected ranges and articles, and restarts. Every report, explanation, statement, list of changes and CSV agreed.
- Odd addresses, ranges, dates, leap seconds, ids, DOIs and queries. A leap second is accepted only at the end of June or December.
- 29 requests across the routes, each as a stranger, the website, an editor and two libraries' librarians.
- Races for a statement's id, the 500th statement, a range and a version. A revoked key, a late event, a change to the catalog and a kill while a statement was being worked out.
- Six kills while events were posted, and a second server on the same folder. With each data file cut short, altered or removed, the server gave the same totals or refused to start or to answer.
- A library with 2,700,000 events, whose renewal report took about 25 s while posts went on. None was cut off by the store, nor were 24 reports of one year at once. A library with 3,000 ranges and 200,000 events, whose renewal report took 13 s. The changes and the CSV of a statement of 80,000 articles.

A full disk and power loss weren't tried.

## 2027-01-07, a second review, of dbd5e0a
The code is the same as above, so this one looked elsewhere, and the findings above still stand. No wrong figure, lost data or leak was found. There's one more bug, which takes millions of events.

### Bug: a robot with a new session ID for each request stops a library's reports for good
**Input.** Library `eth` holds 192.0.2.0/24. One reader downloads `k.v1` from 192.0.2.7 on 2026-01-01, and the statement `q1` is issued for 2026-01. Then the website posts 9,000,000 abstract views of `k.v1` from 192.0.2.9, four for each second from the start of that month, each with a new UUID as its session ID. `eth`'s librarian asks for `/libraries/eth/reports/2026-01`.

**The right answer.** 200, with 9,000,001 events, 9,000,000 abstract views and 1 download. README.md says that such a robot is counted, and the only size at which it says that a report is given up is "over a hundred million events". At 8,500,000 views the report was right, in 150 s. At 9,000,000, `/totals` was still right, in 7 s.

**What it did.** After about 70 s it gave 507 `over_memory`: "this needs more than a request's memory limit of 1073741824 bytes: ask for less at a time". It did the same after a restart with `STET_MEMORY=16G`, and so did the renewal report for 2026-01 through 2026-03 and the changes of `q1`. A new statement got 500 `unsure`, and wasn't saved. A librarian can't ask for less than a month, and no event can be removed, so the real reader's use can't be reported while the library holds the robot's address. `q1` itself and the report for 2026-02 still answered.

The IDs needn't be in one month. Spread over 36 months, which is about one request every 10 seconds, 9,000,000 IDs of 36 bytes stopped the renewal report and a statement, and 8,000,000 didn't. With IDs of 256 bytes, 3,500,000 did, and 3,000,000 didn't.

### For the owner to decide
1. **Should such a robot count at all?** NOTES.md says that the service doesn't guess at robots by address. So above, 8,500,000 views from one address in 25 days all counted as `eth`'s use, and its report gave no sign of where they came from.
2. **Should the CSV allow for a spreadsheet that splits at `;`,** as many in Europe do? The title `Primes;=1+1;` is written with no quotes and no `'`, so there `=1+1` would start a cell. Only the website and an admin set titles. No spreadsheet was tried.

### What was tried
All of it was on the built server.
- A full disk, by a limit on file size and by making writes fail, and failing syncs and reads. Writes got 507 or 503, and worked again without a restart. After a kill, every acknowledged event and statement was there, and no batch was half saved. Reports were unchanged by the failing reads.
- 200,000 events saved by each of three earlier builds (842dfe4, cc6cc8d and 9d6e514), with kills during the upgrade. The reports matched a fresh server's, and keys and a statement were kept. Each earlier build then refused the newer data, and left it whole.
- 9,000,000 events with random ids, 400 libraries and 20,000 articles. The totals and the largest renewal report each took about 16 s, and the totals still finished during heavy posting. One librarian's 300 requests at once didn't hold up another's. Of 400 reports or statements at once, about 140 were turned away with 503 or 504, while every post got 200.
- The same with `STET_MEMORY` at 256M, 512M and 1G. With many reports at once, some were refused for lack of memory, as were a few posts below 1G, but the server stayed up.
- 98 statements on a busy server, each of which had the events that arrived before its `issued_at`, and no later ones. SIGTERM during a statement, and 300 posts whose sender hung up at once, which were all saved.
- Idempotency keys, repeated and shared between callers. Broken JSON, repeated fields, a version listed twice, the years 0 and 9999, and paths and queries that name a second library. No refusal repeated an event's session ID or address, nor did the log.
- Paging the catalog while removing articles, odd text in the CSV, and a catalog of 2,000,000 versions, with which each report or explanation took under a second.

Power loss and a clock that's set back weren't tried.
