# Public Service Translation Queue

An HTTP service that turns changed interface messages into translation jobs. Teams submit catalogs, and identical messages with the same context become one job in each language. Translators claim jobs, and get the closest earlier translations and the required glossary terms. Answers are checked for placeholders and plural forms, and teams fetch what's finished with a list of what's missing.

## Running it

    stet build
    ADMIN_NAME=admin ADMIN_PASSWORD='a long password' tmp/main

It listens on `HOST` and `PORT` (127.0.0.1:8080), and keeps its data in the folder `DATA` (data/). When it's deployed, `HOSTS` lists the names that it answers to.

In another shell, an admin adds Polish, puts Ann in a team, and makes Tim a translator:

```sh
call() { curl -s -X "$2" "127.0.0.1:8080$3" -H "Authorization: Bearer $1" --json "${4-}"; echo; }
field() { sed "s/.*\"$1\":\"\([^\"]*\)\".*/\1/"; }
enter() { curl -s "127.0.0.1:8080/$1" -d "name=$2&password=a+long+password" | field token; }
ADMIN=$(enter login admin) ANN=$(enter join ann) TIM=$(enter join tim)

call $ADMIN PUT /languages/pl '{"plural_forms": ["one", "few", "many", "other"]}'
call $ADMIN PUT /languages/pl/glossary/forms '{"translations": ["formularz"]}'
call $ADMIN PUT /people/ann/rights '{"teams": ["tax"], "languages": []}'
call $ADMIN PUT /people/tim/rights '{"teams": [], "languages": ["pl"]}'
```

Ann submits a catalog. Tim's first answer is refused for lacking `few` and `many`, and his second is accepted. Ann then gets `left` in Polish, and `send` is listed as missing.

```sh
call $ANN PUT /teams/tax/catalogs/refund '{"languages": ["pl"], "messages": {
  "left": {"text": "{n, plural, one {# form} other {# forms}}"},
  "send": {"text": "Send", "context": "button"}}}'

JOB=$(call $TIM POST /languages/pl/claim | field id)
call $TIM POST /languages/pl/jobs/$JOB/answer '{"text": "{n, plural, one {# formularz} other {# formularza}}"}'
call $TIM POST /languages/pl/jobs/$JOB/answer \
  '{"text": "{n, plural, one {# formularz} few {# formularze} many {# formularzy} other {# formularza}}"}'

call $ANN GET /teams/tax/catalogs/refund/pl
```

## Routes

| Who | Route | What it does |
|-|-|-|
| Anyone | `POST /join`, `POST /login` | Takes `name` and `password`, and returns a bearer `token`. A new account has no rights |
| Anyone | `GET /healthz` | Says whether the server is ready |
| Signed in | `GET /me`, `GET /languages`, `POST /logout` | Shows your rights, lists the languages, or ends the session |
| Admin | `PUT /languages/:language` | Sets its `plural_forms` |
| Admin | `GET /people`, `PUT /people/:name/rights` | Lists people, or replaces someone's `teams` and `languages` |
| Admin | `PUT`, `DELETE /languages/:language/glossary/:term` | Sets a term's accepted `translations`, or removes it |
| Admin | `POST /languages/:language/retractions` | Takes back the translation of a source's `text` and `context`, to be redone |
| Team | `PUT`, `DELETE /teams/:team/catalogs/:name` | Replaces a whole catalog and reports its `changes` and `jobs_opened`, or removes it |
| Team | `GET /teams/:team/catalogs` | Lists the team's catalogs |
| Team | `GET /teams/:team/catalogs/:name/:language` | Returns the translated `messages`, and the keys that are `missing` |
| Translator | `GET /languages/:language/jobs` | Lists the queue |
| Translator, admin | `GET /languages/:language/glossary` | Lists the terms |
| Translator | `POST /languages/:language/claim` | Returns a job with its `placeholders`, `plural_forms`, `glossary` and `suggestions`, or 204 if none is free |
| Translator | `POST /languages/:language/jobs/:id/answer` | Takes `text`, and any `waived_terms` |
| Translator | `POST /languages/:language/jobs/:id/release` | Gives the job back |

A list that has a `next` is paged by `?from=NEXT&limit=50`. An error has an `error` code and a `message`, and the 422 for a bad message or answer lists its `problems`.

Messages are in ICU MessageFormat: `{name}`, `{sum, number, STYLE}`, `date`, `time`, `plural` and `select`. Write `''` for an apostrophe before a brace, as in `l''{name}`. NOTES.md has the finer rules and the limits.

## What's proved and what's tested

Proved, taking the store's library as correct:
- An accepted answer has exactly its source's placeholders, and each of its plurals has every form of the language. That's about the two texts as they were parsed. Parsing is only tested, and so is that a good answer gets accepted.
- No route saves a translation unless it passed that check for that very source, and came from the holder of its job.
- When a catalog is put together, each message served is the stored translation of its key's present text and context, in that language, and suits the language's present forms. So neither older wording nor a near match is served. Every other key is listed as missing. The route that sends the result is only tested.
- No route lets anyone but a team's members change its catalogs, or anyone but an admin change languages, glossaries or rights, or remove a translation.

Checked on every change, which is refused otherwise: a source has at most one job in a language, and a job is only claimed when it's free, by one of that language's translators.

Only tested:
- The queue has just the jobs that catalogs need. It's compared with a plain model over generated steps, and tried with races, crashes and a full disk.
- Who may read what.
- Select cases, blank branches, placeholders lost from a single branch, glossary terms, suggestions, and the report of what a submission changed.
- The largest requests, on the built server.
