# Screening Questions Asked Once

An HTTP service where employers build application forms from shared facts, and an applicant's
earlier answers settle any new questions that they imply. Someone who has told one employer that
they have at least five years of experience is suggested "yes" when another asks for three.

## Running it

    stet build
    STAFF_NAME=staff STAFF_PASSWORD='a long password' tmp/main

It listens on 127.0.0.1:8080 (`HOST`, `PORT`) and keeps its data in data/ (`DATA`). Set `HOSTS` to
the names that it's reached by. Each new `STAFF_NAME` that it's started with adds a member of staff.

## An example

```sh
api() { token=$1 path=$2; shift 2; curl -s "127.0.0.1:8080$path" -H "Authorization: Bearer $token" "$@"; }
field() { python3 -c "import json, sys; print(json.load(sys.stdin)['$1'])"; }
token() { curl -s "127.0.0.1:8080/$1" -d "name=$2&password=a+long+password" | field token; }
staff=$(token login staff) acme=$(token join acme) bolt=$(token join bolt) ann=$(token join ann)

api $staff /facts/experience -X PUT --json '{"label":"Years of experience","kind":"number","fresh_days":180}'
api $staff /facts/licenses -X PUT --json '{"label":"Licenses","kind":{"options":["car","bus"]},"fresh_days":365}'

first=$(api $acme /forms --json '{"title":"Driver","questions":[
  {"fact":"experience","ask":{"at_least":5}}]}' | field id)
second=$(api $bolt /forms --json '{"title":"Courier","questions":[
  {"fact":"experience","ask":{"at_least":3}},
  {"fact":"licenses","ask":{"checklist":["car"]}}]}' | field id)

api $ann /applications/$first -X PUT --json '{"answers":[{"question":0,"answer":"yes"}]}'
api $ann /forms/$second/screening      # Question 0 is settled as "yes", and question 1 is open.
api $bolt /forms/$second/applications  # Bolt sees nothing until Ann confirms.
api $ann /applications/$second -X PUT --json '{"answers":[
  {"question":0,"answer":"yes"}, {"question":1,"answer":{"ticked":["car"]}}]}'
api $bolt /forms/$second/applications  # Bolt sees "at least 3", and never "at least 5".
```

## Questions and answers

A fact is a `number`, which is 0 or more, or a list of `options`, each of which is held or not.
Questions and bands are named by their position, from 0.

| `ask` | About | `answer` |
|-|-|-|
| `{"at_least":5}` or `{"under":5}` | a number | `"yes"` or `"no"` |
| `{"bands":[2,5]}`: under 2, 2 to under 5, or at least 5 | a number | `{"band":1}` |
| `{"checklist":["car","bus"]}` | options | `{"ticked":["car"]}`, which also says "no bus" |

A screening has three lists. Each of `settled` has the suggested `answer`, and the earlier answers
that it's `because` of. `open` is the questions that remain. Each of `conflicts` is `between` two
earlier answers that can't both be true. The applicant resolves that by keeping one or forgetting one.

## Routes

All but `/join`, `/login` and `/healthz` need a bearer token. Lists take `limit`, and `from`, which
is the `next` of the page before. An error is `{"error": code, "message": text}`.

| Route | For | Does |
|-|-|-|
| `POST /join`, `/login`, `/logout`, `DELETE /me` | anyone | Accounts, by `name` and `password` |
| `PUT /facts/:id` | staff | Defines or revises a fact |
| `GET /facts` | any member | Lists the facts |
| `POST /forms`, `GET /forms` | any member | Builds a form, or lists their own |
| `GET /forms/:id` | any member | Shows a form's questions |
| `DELETE /forms/:id` | its employer | Deletes a form |
| `GET /forms/:form/applications` | its employer | Lists the answers confirmed for it |
| `GET /forms/:form/screening` | any member | Sorts its questions by the caller's own answers |
| `PUT /applications/:form` | any member | Confirms answers, replacing any earlier ones to that form |
| `GET /applications`, `GET /applications/:form` | the applicant | Shows what they confirmed |
| `DELETE /applications/:form` | the applicant | Withdraws it from the employer, and forgets it |
| `GET /applications/:form/remembered` | the applicant | Shows what it still implies, and until when |
| `DELETE /applications/:form/remembered/:question` | the applicant | Stops suggesting from an answer |
| `POST /applications/:form/remembered/:question/keep` | the applicant | Forgets all that contradicts an answer |

## What's proved, and what's tested

Proved, for the functions that decide these, whenever they return:
- What's remembered from an accepted application rules out just the values that its answers do.
- A remembered answer counts exactly while it's younger than its fact's `fresh_days`.
- An answer is suggested only if the answers that count are consistent about what's asked, and leave
  no other possibility. A question is open only if they leave more than one.
- A question is in conflict just when they leave no possibility, and the two that are shown really
  do exclude each other.
- Every question is listed exactly once.
- Keeping an answer forgets only what contradicts it, and neither keeping nor forgetting changes
  the confirmed answers.

Proved for every route:
- An application is only opened for its applicant, or for the employer of its form. The employer's
  way in returns the answers confirmed for that form. This trusts sign-in and the store.
- Only staff change facts, only an employer adds or removes their form, and only an applicant
  changes their application. A form is never edited, and a fact never loses its kind or an option.

Only tested:
- That the routes give those functions the right applications, facts and time, and write the results
  out as JSON faithfully.
- Which applications are accepted or refused, the wording of questions, that `because` is enough to
  settle its answer, and that keeping an answer forgets *all* that contradicts it.
- That the whole agrees with a slow model which tries every applicant, including those with half years.
- That an employer can't tell from any reply that an applicant has applied elsewhere.
- Crashes, retries, simultaneous requests, deleting an account, and the largest applicant that the
  limits allow, whose screening takes about 0.2 s.

Sizes and quotas are checked at run time. NOTES.md lists them, with the other choices that were made.
