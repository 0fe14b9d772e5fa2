# Reviews

## 2027-01-07, of 012a40e

### Bug: nobody can remove a member who joined with an email address as their name
Start the server with `STAFF_NAME` and `ADMIN_NAME`, and use the helpers in README.md's example:

    staff=$(token login staff) ann=$(token join ann@example.com)
    api $staff /members/ann@example.com -X DELETE

- **Right answer:** 204, after which her token stops working and her forms and applications go. README.md
  says that this route "removes a member of lower rank", and NOTES.md that staff outrank ordinary members.
- **What it did:** 404 `not_found`, as if there were no such member. Her token and password still work,
  she can build forms, and her application stays on the employer's list. An admin gets the same 404, and
  so do `%40` for the `@`, her id in place of her name, and trying again after a restart.
- It happened for every name that I joined with that has an `@` after its first character, such as `a@b`
  and `x@`. `@x` was removed, and so was a member of staff whose `STAFF_NAME` was an email address.
- Many people would join under their address, and anyone who means harm can choose to.

### Gaps for the owner to decide
I tried each of these. All but the last two are named in README.md or NOTES.md.
- **A few members can stop everyone applying.** With `STET_MEMORY=1G`, the eighth account to fill both of
  its quotas filled the server, in under a minute. README.md says that it takes 16. Another member's
  one-answer application then got 507. No route lists members, and with the bug above, staff can't remove
  these even by name. Should the quotas count bytes?
- **A stolen admin account can't be removed.** After its password was changed, a new admin got 403
  `outranked`, and the thief went on to remove staff. Should the operator have a way to do it?
- **Guesses at the join key aren't limited,** and a short key is allowed. 3,000 wrong ones took 0.6 s, and
  all got 403. Should the server refuse to start with a short key?
- **Staff can change what an old answer seems to say.** Once a number's label was changed to "Convictions",
  an earlier "at least 7" was suggested under that label, and its form showed the new wording.
- **A longer `fresh_days` brings back expired answers.** One came back, and put a newer answer in conflict.
- **A shortlist can name the option behind a "yes".** After "yes" to any of a or b, and a left unticked on
  the same form, `holds=b` lists her. The ticket asks for this, but rule 12 says "never which I hold".
- **An employer learns when an applicant joined,** to the microsecond, by decoding `next`.
- **Names can look alike.** `ann` and `аnn` (with a Cyrillic а) both joined and applied to one form, and the
  name is all that the employer has to tell them apart.
- **A misspelled filter gives the full list,** with no warning, as `?Fact=years&At_least=5` does. If only
  one of the two names is misspelled, it gets 422.

### What else I tried, and found nothing wrong with
- 10,500 random steps of confirming, keeping, forgetting and withdrawing, with kills between, against my
  own model that tries every applicant (six options with random covers, and half years). Each step
  compared a screening, and a shortlist read in pages of one to three.
- Options such as `null`, `a,b`, `C++` and one with a NUL, in `holds=` and in keeping. Malformed filters,
  cursors, answers and covers, and the edges of a threshold. Expiry, on a simulated clock.
- Strangers, other employers and staff on private routes. Repeated and reused idempotency keys, a change of
  password, and removing a member while they write, with and without a kill.
- Data from before covering, which gave the same replies. A second server on the same data, which exits.
- A journal cut short. After a clean stop, the server refuses to start. After a kill, it takes the cut for
  an unfinished write, logs that, and starts without what was cut, which is the library's way.
- An applicant with 1,000 of the largest checklist applications. Her screening took 0.3 s, and eight of
  those at once delayed another member's writes by at most 0.08 s.
