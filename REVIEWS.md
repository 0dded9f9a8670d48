# Reviews

## 2027-01-07, of d54935f
No wrong figure, lost data or leak was found. There's one small bug, which showed only at the largest size that README.md names.

### Bug: saving a very large statement makes the website's posts fail
**Input.** Library `w` holds 192.0.2.0/24. There are 80,000 articles, each with a title of 1,000 bytes and a DOI of 256, and each downloaded once from 192.0.2.7 on 2026-01-01, in a session of its own. Four clients each post one new event at a time, 10 ms apart. Meanwhile the admin puts 20 statements of `w` for 2026-01 through 2026-03, one after another, each under a new id.

**The right answer.** Every post gets 200, perhaps after a wait. Each is one valid event, and what a library saves shouldn't make it fail. With no statements being put, all of 11,356 such posts got 200.

**What it did.** Every statement got 201, but 8 of 7,123 posts got 500 `unsure`: "this needs more CPU time than a request's limit of 250 ms: it may have been done". None of those 8 events was saved, and each was recorded when it was sent again. So a website that doesn't retry, or doesn't wait for the reply, loses them.

That was on 4 cores, and it happened in each of three runs. It didn't with 80,000 titles of 80 bytes, or with 5,000 of 1,000 bytes.

### For the owner to decide
1. **A statement's changes can show one article's title with another's DOI, if an id is used again.** Issue `q1` with a download of `p`, "Primes", `10.5555/primes`. Remove `p`, and put a different article as `p`: "Sieves", with other versions and `10.5555/sieves`. The changes of `q1` then have `p`, "Primes", with -1 download and `10.5555/sieves`. A librarian who matches by DOI takes the download from the wrong article. NOTES.md allows this, since it knows an article by its id, but it reads as a breach of rule 13. Should a row's title and DOI always come from the same place?
2. **A corrected DOI comes back once its article is removed.** Issue `q1` while `k` has a wrong DOI, correct it, and then remove `k`, as is done to join two articles. The changes show the wrong DOI again, as NOTES.md says they will.
3. **A statement from before there were DOIs has a CSV of seven columns,** so an import that expects eight may refuse it. That's the open question in NOTES.md.
4. **Correcting years isn't always a change, though NOTES.md says that it is.** If two articles with the same figures swap publication years, `changed` is false. No figure differs, so it's probably NOTES.md that should be reworded.

### What was tried
All of it was on the built server.
- 80 random histories, with 150,000 events in all, against a separate model. They had the edges of each crawler limit, of 30 seconds and of 24 hours, ties, time zones, late and repeated events, corrected ranges and articles, and restarts. Every report, explanation, statement, list of changes and CSV agreed.
- Odd addresses, ranges, dates, leap seconds, ids, DOIs and queries. A leap second is accepted only at the end of June or December.
- 29 requests across the routes, each as a stranger, the website, an editor and two libraries' librarians.
- Races for a statement's id, the 500th statement, a range and a version. A revoked key, a late event, a change to the catalog and a kill while a statement was being worked out.
- Six kills while events were posted, and a second server on the same folder. With each data file cut short, altered or removed, the server gave the same totals or refused to start or to answer.
- A library with 2,700,000 events, whose renewal report took about 25 s while posts went on. None was cut off by the store, nor were 24 reports of one year at once. A library with 3,000 ranges and 200,000 events, whose renewal report took 13 s. The changes and the CSV of a statement of 80,000 articles.

A full disk and power loss weren't tried.
