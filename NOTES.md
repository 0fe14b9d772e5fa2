# Notes

## Open questions
- Should a shortlist refuse a `from` that isn't one of its cursors? Rule 16 suggests so, but the ticket
  refuses only unknown names, and the store doesn't say whether it understood a cursor. So that gives the
  first page, as on every list. It may repeat applicants, but skips none and adds none who don't qualify.

## Rules that must always hold
1. I'm only suggested an answer when my unexpired answers and covering leave no other possibility.
2. Unless it's in conflict, a question is settled whenever they leave just one.
3. Every question on a form is listed exactly once, as settled, open or in conflict.
4. When my answers contradict each other, I'm shown which, and nothing is guessed from them.
5. An employer sees only the answers that I confirmed for their own form.
6. My answer never changes its meaning after I've given it.
7. Only staff and admins define facts, and only I can change my answers. Anyone else can remove them
   only by removing my account, which shows them none.
8. My account is removed only by me or by someone who outranks me, and that changes nobody else's answers.
9. While a join key is set, nobody joins without it. The key is never in a reply or a log.
10. Keeping forgets only what contradicts my choice.
11. Confirming exactly what I'm suggested is never refused as contradictory.
12. An employer who asks "any of these?" sees my yes or no, and never which I hold.
13. Nobody is on my shortlist by a guess.
14. A shortlist is my full list with some applicants left out, and paging through it gives each of the
    rest once.
15. Whatever my name, someone who outranks me can remove me. I can delete my own account only with my
    password.
16. No part of my request for a shortlist is silently ignored.
17. While I have an application, I can read who asked me what, and what I answered. One that's older than
    this rule is only sure to show the questions while its form exists.

## Other rules
- Any member may be an employer, and any member may apply.
- A checklist is "tick all that apply". An `any_of` has a checklist's limits and refusals. Its "no" is
  remembered as a checklist with nothing ticked, and its "yes" as one statement, even of one option.
- Whoever holds an option holds all that it covers, through any chain. Nothing that's derived is
  stored or shown as a reason, so it never outlasts the answers behind it.
- `covers` gets 422 `bad_covers` for an unknown option, a loop, over 1,000 pairs, or being on a number.
  That comes before 409 `fact_narrowed`, and 409 `covers_changed` comes last.
- A pair that `covers` repeats counts once, and an option that covers nothing is left out of it. An
  empty `covers` is the same as none, even on a number.
- Neither of two contradicting answers wins by itself. They conflict until the applicant picks, or
  one expires.
- Confirming renews only what the confirmed answer says: "at least 3" doesn't renew "at least 5".
- A change of freshness applies at once, in both directions, so a longer time brings back answers
  that had expired.
- An employer may learn when an applicant joined.
- The server doesn't start with a join key that no header could carry, such as one that ends with a space.
- Guesses at the join key aren't limited, so it has to be long and random.
- Nobody outranks an admin, so a thief who changes an admin's password can't be removed.
- An admin outranks staff, and staff outrank ordinary members. A removed member's tokens stop working
  at once, and their forms and applications go as if they had deleted the account themselves.
- A name may be an email address, but nothing checks whose it is. Case doesn't matter in a name.
- Removal frees the name, and isn't a ban: someone who knows the join key can join again.
- Deleting my account gets 403 `bad_password` for a wrong password, and 403 for a missing one. A `name`
  in the body is ignored. After five wrong passwords, further tries are slowed, and may get 429.
- Changing a password needs the old one, and stops all of that member's earlier tokens.
- A question is worded from its fact's label. Employers can't reword it, or it might stop meaning
  what other forms take it to mean.
- Thresholds and the edges of bands are whole numbers from 1 to 10^12. There's no "at most", so
  suggestions are right for a value such as 3.5 too.
- A form can't be edited. A fact can't be deleted, change its kind, lose an option, or change which of
  its earlier options cover which. Staff may reword its label, and are trusted to keep its meaning.
- Options are compared exactly, so "car" and "Car" are two options.
- There's no public list of forms. Any member who has a form's id can read it and apply.
- An application may leave questions unanswered. One whose own answers can't all be true gets 422,
  whose message names one contradiction. One that contradicts other applications is accepted.
- Sending an application again confirms all of it anew, including answers that had been forgotten.
- A contradiction about a number puts every question on that number in conflict. One about options
  affects just the questions that name one of them, or a linked one. Two options are linked if one
  covers the other, or an unexpired, remembered "yes" names both, or a chain of such links joins them.
- A conflict is `between` two or more statements that can't all be true, none of which could be left out.
- Keeping forgets each statement that contradicts the number's answer, or what's said of the one option,
  by itself and given covering, even one that has expired. Any other conflict stays.
- Keeping a "yes" to an `any_of` names the option that's held, and forgets all that rules it out, even
  in the same application. It doesn't remember that the option is held.
- Forgetting drops a whole answer, with all of its options, even if it's done to end a conflict about one.
- An empty `option=` counts as an option, so it gets 404 for an answer about options and 422 for a number's.
- An answer expires the moment that it's `fresh_days` × 24 hours old. An expired or forgotten answer
  can't be kept (404).
- An employer sees the applicant's account name, and keeps seeing answers that have expired or been
  forgotten. They lose them when the applicant withdraws, or their account is deleted or removed.
- A shortlist has the applicants whose confirmed answers to that form settle its condition as "yes", by
  the fact's covers as they are now. Those answers count even if they've expired, been forgotten, or are
  contradicted on another form. So it tells an employer only what they could work out from their full list.
- That may be which option is behind a "yes", but only if the answers to that same form leave no other.
- A shortlist's refusals come in the order 400 for a threshold, 404, 403 and 422 `bad_filter`. A repeated
  `fact` or condition is a `bad_filter`, and so is an empty `fact=` or `holds=`. An empty threshold gets 400.
- On a form's list of applications, any parameter but `fact`, `at_least`, `under`, `holds`, `limit` and
  `from` is a `bad_filter`, whose message lists those six. A stray `&` isn't a parameter.
- A shortlist by a fact that the form doesn't ask about is empty.
- When a form or its employer is deleted, applicants keep their own applications, which go on
  settling questions. The form's title, questions and employer's name are kept until the last of those goes.
- A member has at most 1,000 forms and 1,000 applications, and gets 409 past that.
- A write that repeats an `idempotency-key` header within a day gets the first reply, but for those in the
  next line. A member may use 2,000 keys a day. Past that a new key gets 429, but a write without one
  still works.
- The routes for my own account don't repeat their first reply. Joining again gets 409, and logging in
  gives another token. A change of password, a logout or a deletion has ended the token, so it gets 401.
- A full server refuses applications with 507, and may also refuse to screen, keep, forget or withdraw.
  `/healthz` can say `ok` while nothing can be saved.
- What's deleted, withdrawn or forgotten may stay in the data files for a day.
- A form has 1 to 50 questions, with at most 200 options among them. A checklist or an `any_of`
  has at most 50 options, a question 21 bands, and a fact 500 options. `fresh_days` is 1 to 36,500.
- A fact's id takes 40 bytes, an option 80, a label or a title 200, and a request's body 256 KiB.
