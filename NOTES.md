# Notes

## Open questions
SPEC.md is a short brief. These are the readings that were chosen, for the owner to overrule.
- **Which of two contradicting answers is right?** People gain experience and lose licenses, so the
  newer one often is, but it may be a slip. Neither wins until the applicant picks, or one expires.
- **Does confirming a suggestion make it fresh again?** Yes, since the applicant has said it anew.
  Only what the confirmed answer says is renewed: confirming "at least 3" doesn't renew "at least 5".
- **Does a change to how long answers stay fresh apply to those already given?** Yes, at once and in
  both directions, so a longer time brings back answers that had expired.
- **Who is an employer?** Any member may build forms, and any member may apply. Staff don't vet them.
- **Is a checklist "tick all that apply"?** Yes. There's no "do you hold any of these?" question.

## Rules that must always hold
1. I'm only suggested an answer when my unexpired answers leave no other possibility.
2. I'm never asked a question that my unexpired answers already settle.
3. Every question on a form is listed exactly once, as settled, open or in conflict.
4. When my answers contradict each other, I'm shown which, and nothing is guessed from them.
5. An employer sees only the answers that I confirmed for their own form.
6. My answer never changes its meaning after I've given it.
7. Only staff define facts, and only I can change my answers.
