# Screening Questions Asked Once

This is an HTTP service for a job board, which saves applicants from answering nearly the same question
for every employer. The board's staff define facts, such as years of experience, and employers build
application forms from them. An applicant's earlier answers then settle any new questions that they imply.
Someone who has told one employer that they have at least five years of experience is suggested "yes"
when another asks for three. An employer sees only the answers that were confirmed for their own form.

It's proved that an answer is suggested only when the applicant's unexpired answers leave no other, and
that an application is only opened for its applicant or its employer. How requests are read and replies
are written is only tested. [The last section](#whats-proved-and-whats-tested) has the whole list.

## Trying it

Build the server, and start it with one member of staff. It listens on 127.0.0.1:8080, and keeps its data
in data/. Before you let anyone else use it, read [Running a board](#running-a-board).

```sh
stet build
STAFF_NAME=staff STAFF_PASSWORD='a long password' tmp/main
```

Run the rest in another terminal, which needs curl and Python. It expects a server with no data yet. First,
staff define two facts, and the employers Acme and Bolt each build a form.

```sh
api() { token=$1 route=$2; shift 2; curl -s -w '\n' "127.0.0.1:8080$route" -H "Authorization: Bearer $token" "$@"; }
field() { python3 -c "import json, sys; print(json.load(sys.stdin)['$1'])"; }
token() { curl -s "127.0.0.1:8080/$1" -d "name=$2&password=a+long+password" | field token; }
staff=$(token login staff) acme=$(token join acme) bolt=$(token join bolt) ann=$(token join ann)

api $staff /facts/experience -X PUT --json '{"label":"Years of experience","kind":"number","fresh_days":180}' > /dev/null
api $staff /facts/licenses -X PUT --json '{"label":"Licenses","kind":{"options":["car","bus"]},"fresh_days":365}' > /dev/null

driver=$(api $acme /forms --json '{"title":"Driver","questions":[
  {"fact":"experience","ask":{"at_least":5}}]}' | field id)
courier=$(api $bolt /forms --json '{"title":"Courier","questions":[
  {"fact":"experience","ask":{"at_least":3}},
  {"fact":"licenses","ask":{"checklist":["car"]}}]}' | field id)
```

Ann tells Acme that she has at least five years, and then asks for a screening of Bolt's form.

```sh
api $ann /applications/$driver -X PUT --json '{"answers":[{"question":0,"answer":"yes"}]}' > /dev/null
api $ann /forms/$courier/screening | python3 -m json.tool --indent 2
```

Her answer to Acme settles Bolt's first question as "yes", and the second is still open. Your ids and
times will differ.

```json
{
  "settled": [
    {
      "question": 0,
      "fact": "experience",
      "ask": {
        "at_least": 3
      },
      "text": "Years of experience: at least 3?",
      "choices": [
        "yes",
        "no"
      ],
      "answer": "yes",
      "because": [
        {
          "form": "06647a07cfda50bed7b3227ed6fb33bc",
          "question": 0,
          "fact": "experience",
          "at_least": 5,
          "expires_at": "2027-07-06T12:32:20.215Z"
        }
      ]
    }
  ],
  "open": [
    {
      "question": 1,
      "fact": "licenses",
      "ask": {
        "checklist": [
          "car"
        ]
      },
      "text": "Licenses: which of these do you have?",
      "choices": [
        "car"
      ]
    }
  ],
  "conflicts": []
}
```

Bolt sees nothing until Ann confirms her answers. It then learns that she has at least three years, and
never that she has five. So a shortlist of those with at least four has her for Acme, but not for Bolt.

```sh
api $bolt /forms/$courier/applications
api $ann /applications/$courier -X PUT --json '{"answers":[
  {"question":0,"answer":"yes"}, {"question":1,"answer":{"ticked":["car"]}}]}' > /dev/null
api $bolt /forms/$courier/applications
api $acme "/forms/$driver/applications?fact=experience&at_least=4"
api $bolt "/forms/$courier/applications?fact=experience&at_least=4"
```

```json
{"items":[],"next":null}
{"items":[{"applicant":"ann","confirmed_at":"2027-01-07T12:32:20.298Z","answers":[{"question":0,"answer":"yes"},{"question":1,"answer":{"ticked":["car"]}}]}],"next":null}
{"items":[{"applicant":"ann","confirmed_at":"2027-01-07T12:32:20.215Z","answers":[{"question":0,"answer":"yes"}]}],"next":null}
{"items":[],"next":null}
```

## Running a board

The server takes its settings from these environment variables.

| Variable | What it sets |
|-|-|
| `HOST`, `PORT` | The address to listen on, in place of 127.0.0.1:8080. |
| `HOSTS` | The names that the server is reached by. |
| `DATA` | The folder for its data, in place of data/. |
| `STAFF_NAME`, `STAFF_PASSWORD` | A member of staff to add. |
| `ADMIN_NAME`, `ADMIN_PASSWORD` | An admin to add, who has the rights of staff and may also remove staff. |
| `JOIN_KEY` | A key that new members need. If it's unset or empty, anyone may join. |

Each new name that the server is started with adds a member of staff or an admin, unless a member has
already taken that name, in which case it logs a warning. A name is only added once, so a restart doesn't
bring back someone who was removed.

**A public board should set `JOIN_KEY`.** `POST /join` then needs exactly that value in a `join-key`
header, and otherwise gets 403 `join_key`. Logging in needs no key. Make it long and random, since
guesses at it aren't limited.

**A stolen admin account can't be removed.** Nobody outranks an admin, so a thief who changes its
password keeps it, even against a new admin.

**Members who were let in can still fill the server.** With `STET_MEMORY=1G`, it takes about six or seven
accounts that fill their quotas with the largest forms and applications. That figure is rough, and varies
from run to run. Then nobody can apply (507), and the server may also refuse to screen, keep, forget or
withdraw. Removing those members makes room again.

**`/healthz` only says that the server is answering.** It can say `ok` while nothing can be saved, as when
memory or the disk is full, or the data folder has gone.

**What's deleted, withdrawn or forgotten may stay in the data files for a day,** and in backups for as
long as they're kept.

**Going back to an earlier release may take a backup,** though data from earlier releases opens as it is.
The server now copies a form when someone applies to it. Once it has copied one, going back to a release
that didn't copy forms does take a backup.

## Questions and answers

A fact is a `number`, which is 0 or more, or a list of `options`, each of which is held or not.
Questions and bands are named by their position, from 0. NOTES.md has the limits on their sizes, and the
finer rules.

| `ask` | About | `answer` |
|-|-|-|
| `{"at_least":5}` or `{"under":5}` | a number | `"yes"` or `"no"` |
| `{"bands":[2,5]}`: under 2, 2 to under 5, or at least 5 | a number | `{"band":1}` |
| `{"checklist":["car","bus"]}` | options | `{"ticked":["car"]}`, which also says "no bus" |
| `{"any_of":["forklift","crane"]}` | options | `"yes"` or `"no"` |

An `any_of` reads "Licenses: do you have any of forklift, crane?", and its employer sees only the yes
or no. A "no" is remembered like a checklist with nothing ticked. A "yes" says only that at least one
is held. It's remembered as one statement, which shows `any_of` in place of `option` and `held`.

### Covering
A fact with options may have `"covers":{"class_a":["class_b"],"class_b":["class_c"]}`. Whoever holds
an option holds all that it covers, through any chain. So ticking class A settles class C, and denying
class C rules out class A. An unknown option, a loop, over 1,000 pairs, or covers on a number gets 422
`bad_covers`.

**Covering between existing options needs a new fact.** Old answers keep their meaning, so a revision
that changes which of the earlier options cover which, directly or through a chain, gets 409
`covers_changed`. So does one that leaves out the `covers` that a fact has. A new option may cover or
be covered.

An application whose own answers can't all be true gets 422 `contradictory`, as one does that ticks
class A and leaves class C unticked.

### Screening and keeping
A screening has three lists. Each of `settled` has the suggested `answer`, and the earlier statements
that it's `because` of. `open` is the questions that remain. Each of `conflicts` is `between` two or
more earlier statements that can't all be true, none of which could be left out. Both show what the
applicant said, and never what was derived from it.

A contradiction about a number puts every question on that number in conflict. One about options
affects just the questions that name one of them, or a linked one. Two options are linked if one covers
the other, or a "yes" that still counts names both, or a chain of such links joins them.

The applicant resolves a conflict by keeping an answer or forgetting one. Forgetting drops the whole
answer. Keeping forgets each statement that contradicts the choice by itself, even an expired one.
- A checklist's answer or a "no" is kept one option at a time, as in `…/keep?option=class_b`. Keeping
  "no class B" forgets "class A", and a "yes" to any of class A or B. The next screening shows the next
  dispute, if there is one.
- To keep a "yes", `option` names the one that's held. That forgets all that rules it out, but doesn't
  remember that it's held. A conflict that needs three statements stays until its "yes" is kept, or an
  answer is forgotten or expires.

Keeping is refused with the first of these that fits:
- 404 if nothing of the answer still counts.
- 422 `bad_option` for an answer about options without `option`, or a number's answer with it.
- 404 if the answer never named the option, or what it said of it has been forgotten.

### Shortlists
`GET /forms/:form/applications` takes a `fact` and one condition on it: `at_least=5` or `under=5` for a
number, or `holds=class_c` for an option. It then lists just the applicants whose answers settle that
as "yes", covering included. The form needn't have asked it in those words. Anyone for whom it's left
open isn't listed.

**Only the answers confirmed for that form count,** however old they are, and even if they've since
been forgotten. So a shortlist tells an employer nothing that they couldn't work out from their full list.

The items and their order are those of the full list. `limit` counts only those who are listed, and
`from` needs the same condition as the page before. As on every list, a `from` that isn't one of that
list's cursors gives the first page. A shortlist is refused with the first of these that fits:
- 400 for a threshold that isn't a whole number from 1 to 10^12.
- 404 or 403, as the full list is.
- 422 `bad_filter` for any parameter but `fact`, `at_least`, `under`, `holds`, `limit` and `from`, even
  without a value. The full list refuses those too.
- 422 `bad_filter`, unless there's just one `fact` and one condition, the fact exists, and the condition
  is of its kind and names no option that it doesn't have.

### Reading an application
`GET /applications/:form` shows the form's `title`, `employer` and `questions` as `GET /forms/:id` does,
worded from each fact's present label. Each item of `GET /applications` has the `title` and `employer`.
The server copies a form when someone applies to it, so these stay after the form or its employer's account
has gone, and after answers expire or are forgotten. They go when the applicant withdraws. For every other
purpose, a deleted form gets 404.

**An application from before forms were copied may lose them.** It shows them while its form exists, and
afterwards only if someone has applied to that form, or applied again, since the server began copying
forms. Where they're lost, they're left out, and its answers still settle questions.

## Routes

All but `/join`, `/login` and `/healthz` need a bearer token. Lists take `limit`, and `from`, which
is the `next` of the page before. An error is `{"error": code, "message": text}`.

A write that repeats an `idempotency-key` header gets its first reply, except on the routes for one's own
account. A repeated join gets 409 and a repeated change of password 401, so a client that lost either
reply has to log in.

| Route | For | Does |
|-|-|-|
| `POST /join`, `/login` | anyone | Takes `name` and `password`, and gives a `token` |
| `POST /logout` | any member | Ends their token |
| `DELETE /me` | any member | Deletes their account. It always needs their `password`, and otherwise gets 403 |
| `POST /me/password` | any member | Takes `old_password` and `new_password` as JSON, ends all their tokens, and gives a new `token` |
| `DELETE /members/:name` | staff | Removes a member of lower rank, with their forms and applications |
| `PUT /facts/:id` | staff | Defines or revises a fact |
| `GET /facts` | any member | Lists the facts |
| `POST /forms`, `GET /forms` | any member | Builds a form, or lists their own |
| `GET /forms/:id` | any member | Shows a form's questions |
| `DELETE /forms/:id` | its employer | Deletes a form |
| `GET /forms/:form/applications` | its employer | Lists the answers confirmed for it, or a shortlist of them |
| `GET /forms/:form/screening` | any member | Sorts its questions by the caller's own answers |
| `PUT /applications/:form` | any member | Confirms answers, replacing any earlier ones to that form |
| `GET /applications`, `GET /applications/:form` | the applicant | Shows what they confirmed, and who asked what |
| `DELETE /applications/:form` | the applicant | Withdraws it from the employer, and forgets it |
| `GET /applications/:form/remembered` | the applicant | Shows what it still implies, and until when |
| `DELETE /applications/:form/remembered/:question` | the applicant | Stops suggesting from an answer |
| `POST /applications/:form/remembered/:question/keep` | the applicant | Forgets all that contradicts a number's answer, or one `option` of any other |

An employer may learn when an applicant joined. Their list is in that order, and its `next` holds a
member's id, which has the time.

## What's proved, and what's tested

The proofs are about calls that return, and they trust sign-in and the store. What questions and
answers mean is written out for them in src/meaning.stet. `stet prove` checks the proofs, and
`stet test --scripts` runs the tests.

### Proved of a screening, from the stored applications and facts
- A remembered answer counts exactly while it's younger than its fact's `fresh_days`.
- A question is judged by the statements that count and are about its number, or about its options or
  linked ones. If they leave one possible answer, given covering, that's suggested. If they leave more,
  the question is open, and if they leave none, it's in conflict.
- A conflict shows two or more of those statements that can't all be true, none of which could be
  left out.
- Every question is listed exactly once.
- What a suggestion is `because` of is among those statements, and would settle it by itself.
- All of the suggestions can be true together, so confirming them isn't refused as contradictory.
- Each reason, and each side of a conflict, is the applicant's own and still counts. It names the
  form and the question that it came from, and the moment when it expires.

### Proved of confirming, keeping and forgetting
- Answers are accepted just when each is a choice of a different question on the form, and someone
  could give them all, given covering. An application that passes may still be past a quota.
- The application has the name, time and answers that it was given. What's remembered from it means
  just what those answers do.
- Any confirmed answer can be forgotten, which forgets nothing else.
- What an answer says of a number, or of an option that it names, can be kept just while it still counts.
- Keeping forgets just the statements that each contradict the choice, given covering, and adds nothing.
  What was kept still counts. A conflict that needs three or more statements may remain.
- A refusal to keep changes nothing. Whether it's a 404 or a 422 is only tested.
- Neither keeping nor forgetting changes a confirmed answer, its date, or anyone else's data.

### Proved of a shortlist
- Nobody is listed by a guess. Everyone who could have given the answers that an item shows meets the
  condition, by the fact's stored covers.
- An application qualifies whenever its answers could all be true and settle the condition. That everyone
  who qualifies then appears on a page is only tested.
- The employer's request is accepted just when each of its parameters is a known one, and its filter is
  empty or has one stored fact and one condition that suits it. Reading those from the query, and which
  names are known, are only tested.

### Proved of clearing up after a deleted or removed account
- Clearing up removes all of that member's forms and applications, and nobody else's. It removes a
  form's copy just when it removes that form's last application. That it's run, just after the account
  goes, is only tested.

### Proved for every route
- A route only makes an account for a request that has passed the check of the join key. Given a key,
  that check passes only a request that has it. That it's given `JOIN_KEY`, that the right key gets
  in, and that the key is in no reply or log, are only tested.
- An application is only opened for its applicant, or for the employer of its form. That no route
  reveals who has applied where in some other way is only tested.
- Only a form's employer can list its applications. Each item is just the name, date and confirmed
  answers of an application to that form.
- The answer to an `any_of` is only ever a yes or a no. That no route reveals more about the option
  behind a "yes" than that form's own answers do is only tested.
- Only staff and admins change facts, only an employer adds or removes their form, and only an applicant
  changes their application. Clearing up after a removed account counts as that member's own change.
- A form is never edited, its questions suit their facts, and a fact never loses its kind or an option.
- Confirming an application leaves a copy of its form stored. A copy is the same as the form that it's
  made from, stays as it is while the form has an application, and goes with the last one. That
  applicants are shown it, and that nobody else is, are only tested.
- A revision never changes which of a fact's earlier options cover which, so the same mixes of them
  are possible afterwards.
- An application changes only by being confirmed whole at that moment, by forgetting, or by being
  deleted. Its answers could all be true by the covers that were stored when it was confirmed, and it
  remembers only what they imply.

That last rule holds of an empty store, and every change keeps it, but nothing checks it of data
that's loaded from disk, beyond the store's own check for damage. The proofs of what can be kept and
forgotten, and with what result, rely on it. It doesn't say which route may make which of those changes.

### Checked at run time
The server checks these as it runs:
- That whoever removes another member outranks them. The library checks that on every call, and
  package.stet forbids its ways round the check.
- The quotas of 1,000 forms and 1,000 applications, on every change.
- The sizes in NOTES.md, when a request is read.
- That a new form's id has no applications left from a deleted form, each time that one is built.

### Only tested
These are tested, and not proved:
- That the routes pass on the right caller, name, form, answers, option and time, save what's confirmed,
  delete what's withdrawn, and write the results out as JSON faithfully.
- How questions and errors are worded.
- That data saved by the release before forms were copied opens, and what its applications show.
- That staff can remove a member at all, whatever their name, and that deleting one's own account needs
  its password.
- That removal and a change of password end a member's tokens, and outlast a restart, and which rank
  each setting gives.
- Which `covers` are refused as `bad_covers`, the order of a fact's refusals, that tidying repeated
  pairs loses none, and that statements stored before covering are read as they were meant.
- That paging through a list or a shortlist gives all of it, once, that a shortlist is in the full list's
  order, and the order and status of a shortlist's refusals.
- That the whole server agrees with a slow model which tries every applicant, including those with
  half years and up to three covers among four licenses, through confirming, keeping, forgetting,
  withdrawing, expiry and crashes.
- That no reply tells an employer what an applicant said elsewhere, was suggested, kept, forgot or
  withdrew. Nor does that change how much memory the employer's list or shortlist allocates, which
  stands in for its time. Nothing checks the time itself, and other members' requests can slow any reply.
- Retries and the limit on their keys, simultaneous requests, and the largest applicant that the limits
  allow. Their screening takes about 0.2 s with checklists alone, and under a second with covering and
  `any_of`.
- A shortlist's speed. One page may go through every application to the form. With the most covers and
  the longest options, that takes about 0.15 s for 500 applicants, and took 3.5 s for 20,000 by hand.

The test "each route keeps members apart" prints three "not tested" notes, about requests that it makes
up and the server rightly refuses. The two tests after it in src/scenes/privacy.tests try
those cases.
