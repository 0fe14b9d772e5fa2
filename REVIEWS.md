# Reviews

## 2027-01-07, of 012a40e

### Bug: nobody can remove a member who joined with an email address as their name
Start the server with `STAFF_NAME` and `ADMIN_NAME`, and use the helpers in README.md's example:

    staff=$(token login staff) ann=$(token join ann@example.com)
    api $staff /members/ann@example.com -X DELETE

- **Right answer:** 204, after which her token stops working and her forms and applications go. README.md
  says that this route "removes a member of lower rank", and NOTES.md that staff outrank ordinary members.
- **What it did:** 404 `not_found`, as if there were no such member. Her token and password still work,
  she can build forms, and her application stays on the employer's list. An admin gets the same 404, and
  so do `%40` for the `@`, her id in place of her name, and trying again after a restart.
- It happened for every name that I joined with that has an `@` after its first character, such as `a@b`
  and `x@`. `@x` was removed, and so was a member of staff whose `STAFF_NAME` was an email address.
- Many people would join under their address, and anyone who means harm can choose to.

### Gaps for the owner to decide
I tried each of these. All but the last two are named in README.md or NOTES.md.
- **A few members can stop everyone applying.** With `STET_MEMORY=1G`, the eighth account to fill both of
  its quotas filled the server, in under a minute. README.md says that it takes 16. Another member's
  one-answer application then got 507. No route lists members, and with the bug above, staff can't remove
  these even by name. Should the quotas count bytes?
- **A stolen admin account can't be removed.** After its password was changed, a new admin got 403
  `outranked`, and the thief went on to remove staff. Should the operator have a way to do it?
- **Guesses at the join key aren't limited,** and a short key is allowed. 3,000 wrong ones took 0.6 s, and
  all got 403. Should the server refuse to start with a short key?
- **Staff can change what an old answer seems to say.** Once a number's label was changed to "Convictions",
  an earlier "at least 7" was suggested under that label, and its form showed the new wording.
- **A longer `fresh_days` brings back expired answers.** One came back, and put a newer answer in conflict.
- **A shortlist can name the option behind a "yes".** After "yes" to any of a or b, and a left unticked on
  the same form, `holds=b` lists her. The ticket asks for this, but rule 12 says "never which I hold".
- **An employer learns when an applicant joined,** to the microsecond, by decoding `next`.
- **Names can look alike.** `ann` and `аnn` (with a Cyrillic а) both joined and applied to one form, and the
  name is all that the employer has to tell them apart.
- **A misspelled filter gives the full list,** with no warning, as `?Fact=years&At_least=5` does. If only
  one of the two names is misspelled, it gets 422.

### What else I tried, and found nothing wrong with
- 10,500 random steps of confirming, keeping, forgetting and withdrawing, with kills between, against my
  own model that tries every applicant (six options with random covers, and half years). Each step
  compared a screening, and a shortlist read in pages of one to three.
- Options such as `null`, `a,b`, `C++` and one with a NUL, in `holds=` and in keeping. Malformed filters,
  cursors, answers and covers, and the edges of a threshold. Expiry, on a simulated clock.
- Strangers, other employers and staff on private routes. Repeated and reused idempotency keys, a change of
  password, and removing a member while they write, with and without a kill.
- Data from before covering, which gave the same replies. A second server on the same data, which exits.
- A journal cut short. After a clean stop, the server refuses to start. After a kill, it takes the cut for
  an unfinished write, logs that, and starts without what was cut, which is the library's way.
- An applicant with 1,000 of the largest checklist applications. Her screening took 0.3 s, and eight of
  those at once delayed another member's writes by at most 0.08 s.

## 2027-01-07, of e7715db

A second look, at what the review above didn't try. **I found no new bug.** The one above is still
there: `DELETE /members/ann@example.com` gives 404.

### Gaps for the owner to decide
I saw each of these, and neither README.md nor NOTES.md warns of any of them.
- **A wrong password deletes an account that has just logged in.** With Ann's new token, `DELETE /me` with
  `{"name":"acme","password":"totally wrong one"}` gave 204 and deleted Ann. README.md says that the route
  goes "by `name` and `password`". Only a comment in src/accounts.stet says that the password isn't needed
  for ten minutes. A deletion can't be undone, so should it always be checked?
- **`/healthz` says `ok` while nothing can be saved.** It did with the data folder moved, replaced or
  deleted, when applying got 503, and with the journal unable to grow, when it got 507.
- **Forgetting the answer that a conflict shows may not end it.** Ann said "at least 5" on three forms and
  "no" on a fourth. The screening showed one of the three at a time, so it took three forgets. A suggestion
  likewise showed the first one's `expires_at`, though a later one outlasts it. Should it show them all?
- **An applicant can't read their application once its form is deleted.** It shows
  `{"question":0,"answer":"yes"}`, with no title, employer or wording. After the answer is forgotten,
  `remembered` doesn't explain it either. It still counts toward the quota of 1,000.
- **Account routes don't repeat their first reply,** though NOTES.md says that a write does. Under the same
  `idempotency-key`, a second `POST /join` got 409 `taken`, and a second `POST /me/password` got 401. Both
  had worked the first time, so a client that lost the reply has to log in.
- **A full server can refuse to keep, forget or screen.** With memory full, an applicant with 1,000 of the
  largest applications got 503 for a screening and 507 for keeping, though a small one's worked. With the
  journal unable to grow, forgetting got 507. Withdrawing worked in both cases.
- **Deleting isn't erasing at once.** A deleted member's name was still in the data files, until a
  restart. The library allows up to a day.

### What else I tried, and found nothing wrong with
- 899 random revisions that add options and change covers, with applications in between, against my own
  model that tries every applicant. It agreed on each refusal, on 2,100 screenings, and on the shortlists.
- 647 odd names, of dots, escapes and several scripts. All 454 that were accepted could log in, and staff
  removed all but `a@`. Nobody could take over `ann@example.com`, by joining again or by `STAFF_NAME`.
- 810 options with control characters, spaces and punctuation at either end, in `holds=` and in keeping.
- Repeated, null and mistyped JSON fields, repeated query parameters, a cursor from another list or
  member, and an idempotency key reused with another `option`.
- 16 kills and clean stops around a keep that rewrites 999 applications, while six members wrote. The
  sampled applications were always all changed or all unchanged, and no acknowledged write was lost.
- Filling 512 MB and 1 GB, and then restarting, logging in and removing a member, which made room again.
  Three minutes of replaced applications and abandoned screenings leaked no memory.
- A shortlist of 5,000 applicants with the most covers, which took under 1 s while 24 clients kept the
  server busy. 100 of those at once, 100 of the largest screenings or 256 keeps delayed another member
  by at most 0.3 s. Both quotas held against 16 callers at once.
- A data folder behind a link, which works, and one swapped for a copy while in use. Writes then get 503,
  though the first sometimes got 201, and was saved in the folder that had been moved away.
- Going back to the release before covering, which exits and leaves the data usable. Join keys with
  spaces, quotes and accents, and README.md's example as it's written.

## Since these reviews
The bug has been fixed, and so have three of the gaps: a misspelled filter, a wrong password that deleted
an account, and an application whose form was deleted. The owner has chosen to leave the others.
