# Notes

## Rules that must always hold
1. I'm only suggested an answer when my unexpired answers and covering leave no other possibility.
2. Unless it's in conflict, a question is settled whenever they leave just one.
3. Every question on a form is listed exactly once, as settled, open or in conflict.
4. When my answers contradict each other, I'm shown which, and nothing is guessed from them.
5. An employer sees only the answers that I confirmed for their own form.
6. My answer never changes its meaning after I've given it.
7. Only staff and admins define facts, and only I can change my answers.
8. I can delete my account only with my password. Whatever my name, someone who outranks me can remove
   it, and nobody else can. That's the only way for another member to remove my answers, and it shows
   them none. However my account goes, nobody else's answers change.
9. While a join key is set, nobody joins without it. The key is never in a reply or a log.
10. Keeping forgets only what contradicts my choice.
11. Confirming exactly what I'm suggested is never refused as contradictory.
12. An employer who asks "any of these?" sees my yes or no, and never which I hold. The exception is
    when my answers to that same form leave no other option, and then their shortlist may show it.
13. Nobody is on my shortlist by a guess.
14. A shortlist is my full list with some applicants left out, and paging through it gives each of the
    rest once.
15. No part of my request for a shortlist is silently ignored, except a `from` that isn't one of the
    list's cursors. That gives the first page.
16. While I have an application, I can read who asked me what, and what I answered. One that was sent
    before forms were copied is only sure to show that while its form exists.

## Other rules
These are the ones that neither SPEC.md nor README.md gives.

### Accounts
- The server doesn't start with a join key that no header could carry, such as one that ends with a space.
- A name may be an email address, but nothing checks whose it is. Case doesn't matter in a name, though
  it's shown as it was first written. Names that only look alike belong to different members.
- A removed member's tokens stop working at once. Removal frees the name, and isn't a ban: someone who
  knows the join key can join again.
- A wrong password for deleting an account gets the code `bad_password`, and a `name` in the body is
  ignored. After five wrong passwords, further tries are slowed, and may get 429.

### Facts and forms
- A question is worded from its fact's label. Employers can't reword it, or it might stop meaning what
  other forms take it to mean. Staff may reword the label, and are trusted to keep its meaning.
- A fact can't be deleted. A revision that changes its kind or drops an option gets 409 `fact_narrowed`,
  which comes after `bad_covers` and before `covers_changed`.
- A pair that `covers` repeats counts once, and an option that covers nothing is left out of it. An
  empty `covers` is the same as none, even on a number.
- Options are compared exactly, so "car" and "Car" are two options.
- There's no "at most" question, so suggestions are right for a value such as 3.5 too.
- There's no public list of forms. Any member who has a form's id can read it and apply.

### Applications
- An application may leave questions unanswered, and may contradict other applications. If it contradicts
  itself, the refusal's message names one contradiction.
- Confirming renews only what the confirmed answer says: "at least 3" doesn't renew "at least 5".
  Sending an application again confirms all of it anew, including answers that had been forgotten.
- An employer sees the applicant's account name, and keeps seeing answers that have expired or been
  forgotten. They lose them when the applicant withdraws, or their account is deleted or removed.
- An application goes on settling questions after its form or its employer has been deleted.

### Screening and keeping
- An answer expires the moment that it's `fresh_days` × 24 hours old. A change of freshness applies at
  once, in both directions, so a longer time brings back answers that had expired.
- What's derived by covering is never stored, so it never outlasts the answers behind it.
- A "yes" to an `any_of` is remembered with `any_of` even if it names just one option.
- If several answers say the same thing, a screening shows only the one on the form that was built first.
  Once that's forgotten, it shows the next.
- Neither of two contradicting answers wins by itself. They conflict until the applicant picks, or
  one expires.
- Keeping a "yes" forgets what rules out its option even in the same application.
- An empty `option=` counts as an option, so it gets 404 for an answer about options and 422 for a number's.

### Shortlists
- A shortlist goes by the fact's covers as they are now, and counts answers that another form's contradict.
  One by a fact that the form doesn't ask about is empty.
- A repeated `fact` or condition is a `bad_filter`, and so is an empty `fact=` or `holds=`, but an empty
  threshold gets 400. The message for an unknown parameter lists the known ones. A stray `&` isn't one.

### Limits and retries
- A member has at most 1,000 forms and 1,000 applications, and gets 409 past that. An application to a
  deleted form counts until it's withdrawn.
- A form has 1 to 50 questions, with at most 200 options among them. A checklist or an `any_of` has 1 to
  50 different options of its fact, a question at most 21 bands, and a fact at most 500 options.
- Thresholds and the edges of bands are whole numbers from 1 to 10^12, and `fresh_days` is 1 to 36,500.
  A list's `limit` is 1 to 200, and 50 if it's left out.
- A fact's id takes 40 bytes, an option 80, a label or a title 200, and a request's body 256 KiB.
- An `idempotency-key` lasts a day, and a member may use 2,000 a day. Past that a new key gets 429, but a
  write without one still works.
- A repeated login gives another token. A repeated logout or deletion of one's account gets 401.
