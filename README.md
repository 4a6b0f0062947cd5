# Public Service Translation Queue

This HTTP service keeps a government's online forms current in several languages. A team submits a *catalog*, which holds the messages of one form. Each message that's new or changed becomes a *job* in each language, and identical messages with the same context share one. A translator claims a job, and gets the closest earlier translations and the required glossary terms. The service checks their answer for placeholders and plural forms, and a language can have a second translator approve it. The team then fetches what's finished, with a list of what's missing.

## Running it

Build the server, and start it with the name and password of its first admin:

    stet build
    ADMIN_NAME=admin ADMIN_PASSWORD='a long password' tmp/main

It listens on `HOST` and `PORT` (127.0.0.1:8080), and keeps its data in the folder `DATA` (data/). When it's deployed, `HOSTS` lists the names that it answers to.

## An example

In another shell, an admin adds Polish with review, puts Ann in a team, and makes Tim and Una translators:

```sh
call() { curl -s -X "$2" "127.0.0.1:8080$3" -H "Authorization: Bearer $1" --json "${4-}"; echo; }
field() { sed "s/.*\"$1\":\"\([^\"]*\)\".*/\1/"; }
enter() { curl -s "127.0.0.1:8080/$1" -d "name=$2&password=a+long+password" | field token; }
ADMIN=$(enter login admin) ANN=$(enter join ann) TIM=$(enter join tim) UNA=$(enter join una)

call $ADMIN PUT /languages/pl '{"plural_forms": ["one", "few", "many", "other"], "needs_review": true}'
call $ADMIN PUT /languages/pl/glossary/forms '{"translations": ["formularz"]}'
call $ADMIN PUT /people/ann/rights '{"teams": ["tax"], "languages": []}'
call $ADMIN PUT /people/tim/rights '{"teams": [], "languages": ["pl"]}'
call $ADMIN PUT /people/una/rights '{"teams": [], "languages": ["pl"]}'
```

Ann submits a catalog of two messages, which opens two jobs:

```sh
call $ANN PUT /teams/tax/catalogs/refund '{"languages": ["pl"], "messages": {
  "left": {"text": "{n, plural, one {# form} other {# forms}}"},
  "send": {"text": "Send", "context": "button"}}}'
```
```json
{"revision": 1, "changes": {"added": ["left", "send"], "changed": [], "removed": []}, "jobs_opened": 2}
```

Tim claims the first. His answer is refused, since it lacks two of Polish's forms:

```sh
JOB=$(call $TIM POST /languages/pl/claim | field id)
call $TIM POST /languages/pl/jobs/$JOB/answer '{"text": "{n, plural, one {# formularz} other {# formularza}}"}'
```
```json
{"error": "invalid_answer", "message": "the answer doesn't fit its source", "problems": [
  {"code": "missing_plural_form", "message": "the plural of {n} needs the branch few"},
  {"code": "missing_plural_form", "message": "the plural of {n} needs the branch many"}]}
```

His next answer gets an empty 202, and becomes the job's draft. Ann sees that it's in review:

```sh
ANSWER='{"text": "{n, plural, one {# formularz} few {# formularze} many {# formularzy} other {# formularza}}"}'
call $TIM POST /languages/pl/jobs/$JOB/answer "$ANSWER"
call $ANN GET /teams/tax/catalogs/refund/pl
```
```json
{"language": "pl", "revision": 1, "messages": {}, "missing": ["left", "send"], "in_review": ["left"]}
```

Una claims the same job, which comes with Tim's draft. Its id and its time differ on each run:

```sh
call $UNA POST /languages/pl/claim
```
```json
{"id": "066480ec1eb1d0a37bafc045db5088bf", "context": "", "text": "{n, plural, one {# form} other {# forms}}",
  "claimed_until": "2027-01-07T21:45:40.317Z", "placeholders": ["{n, plural}", "the # of {n}"],
  "plural_forms": ["one", "few", "many", "other"], "wide_forms": [], "needs_review": true,
  "glossary": [{"term": "forms", "translations": ["formularz"]}], "suggestions": [],
  "draft": {"text": "{n, plural, one {# formularz} few {# formularze} many {# formularzy} other {# formularza}}", "waived_terms": []},
  "feedback": null}
```

She approves it by sending the same text, and gets an empty 204. Ann is now served it:

```sh
call $UNA POST /languages/pl/jobs/$JOB/answer "$ANSWER"
call $ANN GET /teams/tax/catalogs/refund/pl
```
```json
{"language": "pl", "revision": 1,
  "messages": {"left": "{n, plural, one {# formularz} few {# formularze} many {# formularzy} other {# formularza}}"},
  "missing": ["send"], "in_review": []}
```

## Routes

| Who | Route | What it does |
|-|-|-|
| Anyone | `POST /join`, `POST /login` | Takes `name` and `password`, and returns a bearer `token`. A new account has no rights, and its name can't have an `@` |
| Anyone | `GET /healthz` | Says whether the server is ready |
| Signed in | `GET /me`, `GET /languages`, `POST /logout` | Shows your rights, lists the languages, or ends the session |
| Admin | `PUT /languages/:language` | Sets its `plural_forms`, and any `wide_forms`. `needs_review` stays as it was unless it's sent, and starts as false |
| Admin | `GET /people`, `PUT /people/:name/rights` | Lists people, or replaces someone's `teams` and `languages` |
| Admin | `PUT`, `DELETE /languages/:language/glossary/:term` | Sets a term's accepted `translations`, or removes it |
| Admin | `POST /languages/:language/retractions` | Takes back the translation of a source's `text` and `context`, to be redone |
| Admin | `POST /languages/:language/replacements` | Changes each `find` to `replace` in the language's translations. Returns how many were `replaced`, and the `text` and `context` of each source whose translation was `skipped` |
| Team | `PUT`, `DELETE /teams/:team/catalogs/:name` | Replaces a whole catalog and reports its `changes` and `jobs_opened`, or removes it |
| Team | `GET /teams/:team/catalogs` | Lists the team's catalogs |
| Team | `GET /teams/:team/catalogs/:name/:language` | Returns the translated `messages`, the keys that are `missing`, and those of them that are `in_review` |
| Team | `POST /teams/:team/catalogs/:name/:language/reports` | Takes back the `translation` that's served for a `key`, with a `reason`. Gets 409 `not_served` if that text isn't served now |
| Translator | `GET /languages/:language/jobs` | Lists the queue, with each job's `is_claimed` and `has_draft` |
| Translator, admin | `GET /languages/:language/glossary` | Lists the terms |
| Translator | `POST /languages/:language/claim` | Returns a job with its `placeholders`, `plural_forms`, `wide_forms`, `needs_review`, `glossary`, `suggestions`, `draft` and `feedback`, or 204 if none is free |
| Translator | `POST /languages/:language/jobs/:id/answer` | Takes `text`, and any `waived_terms`. Gets 204 if it's accepted, or 202 if it's now the draft |
| Translator | `POST /languages/:language/jobs/:id/release` | Gives the job back |
| Translator | `POST /languages/:language/jobs/:id/reject` | Drops the job's draft for a `reason`, and gives the job back. Gets 409 `no_draft` if there's none |

A list that has a `next` is paged by `?from=NEXT&limit=50`. An error has an `error` code and a `message`, and the 422 for a bad message or answer lists its `problems`.

A source, an answer, a reason, `find` and `replace` can't be blank. Text is blank if it has only white space and Unicode's default-ignorable characters, such as a zero-width space or a soft hyphen. Those characters are allowed beside visible ones, and anything else counts as visible, even if it shows nothing, as a blank Braille cell or `<b></b>` does.

The next three sections say what each kind of user needs to know. NOTES.md has the finer rules and the limits.

## For teams

**Messages are in ICU MessageFormat.** They may use `{name}`, `{sum, number, STYLE}`, `date`, `time`, `plural` and `select`. Write `''` for an apostrophe before a brace or a plural's `#`, since a single one starts a quotation there. A message's text and context together are its *source*.

**Tags are placeholders,** and are compared byte for byte. A tag is a `<`, perhaps a `/`, an ASCII letter, and everything up to the next `>`, so long as that has no other `<` and no start or end of a branch. It may hold other placeholders, as `<a href="{url}">` does.

A source can't have a `script` or `style` tag, or a tag whose first `>` is inside an attribute's quoted value, so write `&gt;` there. Its catalog is refused with `unsafe_markup`, and so is every answer to one that's already saved.

**A form still has to filter the markup that it shows,** since the check has limits:
- Markdown isn't checked, and nor is an address outside a tag, so an answer can change a link in either.
- Whether tags pair up isn't checked.
- Their attributes can't be translated.
- A tag can't hold a plural or a select.
- A tag counts even inside a comment, a `textarea` or another tag's value, and an answer may move it out.

**A report affects every team.** Teams share translations, so the message goes missing for all of them until it's redone, and its job goes to the front of the queue.

## For translators

**An answer keeps its source's placeholders and tags,** and each of its plurals needs all of the job's `plural_forms`. A branch can't be blank, unless the source has such a one. A `<` that starts no tag has to be followed at once by white space, a digit or `=`, or the answer is refused with `stray_markup`.

**Double an apostrophe before a brace or a plural's `#`,** as in `l''{name}`, or it starts a quotation. A quotation may hold only braces and `#`, unless the source has that very quotation. Any other is refused with `stray_quotation`.

**A wide form's branch can't spell out its count.** A job's `wide_forms` cover more than one number, as Ukrainian's `one` covers 21 and 31. So write `=1 {один день} one {# день}`.

**Where a language needs review, an answer waits as its job's draft** until another translator sends the same text. They may instead send another text, which becomes the draft, or reject it. A claim passes over your own drafts there, and doesn't slow down as they pile up. A claimed job's `draft` is null, or has its `text` and `waived_terms`. Its `feedback` is null, or has the `text` that was last rejected or reported, and the `reason`.

## For admins

**A password can't be changed, and an admin can't be removed.** A new `ADMIN_PASSWORD` for an existing admin is ignored, and the old one still works.

**Nobody can join under an email address,** since the service can't confirm one, though `ADMIN_NAME` may be one. Anyone who joined under an address earlier can log in but can't be given rights, so they have to join again under another name.

**Send `wide_forms` each time that you configure a language,** even just to switch review off or on, or it loses them. They're those of its `zero`, `one` and `two` that cover more than one number, and any other form gets 400. They're listed in the order of `plural_forms`.

**A language that needs review needs two translators,** or nothing new is ever served in it.

**Terms that differ only in case, punctuation or symbols are one term,** so setting `C#` overwrites `C++`.

**A retraction takes whatever is served now, even a correction.** Unlike a report, it doesn't name the translation, so check that nobody has mended it first.

**A replacement reaches every team, matches inside words, and has no undo.** Replacing `Appel` with `Contact` also turns `Appelez` into `Contactez`, and swapping them back would change every `Contact` that was there before. Send an `idempotency-key` if you may retry one. It leaves drafts and the glossary alone, so update the glossary too, or translators will still be asked for the old name.

A replacement may change only words. A translation is skipped, and left whole, unless it keeps the same placeholders, tags and branches, in the same order, with the same ones blank. It's also skipped if it would gain a stray quotation, or grow past 32,000 bytes. Retract it to have it redone.

**While a language needs review, a replacement skips every translation,** since no two translators have sent the new text. To replace a name there, switch `needs_review` off, replace it, and switch it on again, sending any `wide_forms` both times. Any answer that's sent in between is accepted without review.

## What's proved and what's tested

The proofs take the server's library as correct, including its store, sign-in and JSON. They cover requests that don't panic, and any request may still be refused for passing a limit in NOTES.md. Which handler a path leads to is only tested.

Each line below that starts with "Proved" holds for every input. One that starts with "Only tested" has just been tried on examples.

A translation is checked when it's accepted. One that was accepted under an older check, or before its language had review or wide forms, is still served.

**Answers**
- Proved: an accepted answer has exactly its source's placeholders, including its tags, no stray `<` was found in it, and no unsafe markup was found in its source. Each of its plurals has every form of the language, and each of its selects has exactly the cases of a select of that name in the source. That compares the two texts as they were parsed, each as a whole. One use of a placeholder is enough, and it isn't proved that any one reader sees it.
- Proved: each quotation that was found in an accepted answer holds only braces and `#`, or was found in its source too.
- Proved: an accepted answer is saved as it was sent. Apart from an admin's replacement, no route saves a translation unless it passed the check for that very source, and came from the holder of its job.
- Only tested: a message is parsed correctly, with its tags, quotations and stray `<`s, and a good answer gets accepted. The parser is compared with a writer of random messages, and with ICU's grammar.
- Only tested: no branch loses a placeholder or a select, apart from spelling out its own count where it isn't a wide form, and a select matches the right one of several in the source. Answers with a slip, and with added choices, are compared with what each reader would see, for counts up to 6 in English, Polish, Arabic, Japanese and French, and also for counts such as 11, 21 and 102 in Ukrainian, Latvian and Slovenian. An answer that nests its choices in another order has just a few examples.
- Only tested: no reader loses a tag, or gets one that the source lacks. Answers that add, drop, move and quote markup are compared with what a browser would find in each reader's page.
- Only tested: unsafe markup is found, so an answer adds no attribute or script. Answers to sources with tags of any shape are read with a browser's tokenizer.

**Review and reports**
- Proved for every route: while a language needs review, a translation is only saved if its job has a draft of that very text by someone else. While a job exists, only its holder can write or drop its draft, and only in their own name.
- Proved: an answer that gets 202 is saved as the draft just as it was sent, and changes no translation.
- Proved: a well-formed report succeeds exactly when the caller's team is served that text for that key. That translation is then gone, and no other.
- Proved: where review is needed, the search for a free job never picks the caller's own draft, though a claim returns any job that they already hold. That the search stays fast is only tested, with 20,000 drafts on the built server.
- Only tested: an approval is accepted, drafts and feedback last as long as they should, and each refusal gets the right status. Rejections, `waived_terms` and setting `needs_review` are only tested too.

**Replacements**
- Proved: a replacement changes only translations of its language that hold `find`, and only by replacing that. Every message that was served still is, and no catalog, job, draft or glossary changes.
- Proved for every route: only an admin can edit a translation without answering a job. The new text has the same placeholders, tags and branches as the old, in the same order, with the same ones blank. It has no stray `<`, and quotes no words that neither the old text nor the source did. As with an answer, that compares the texts as they were parsed.
- Only tested: readers get nothing different but words, for every short edit of two translations. An older translation's script or attributes can't be changed.
- Only tested: every translation that can be changed is, and the reply says so. A script replaces a name in 20,000 translations on the built server.

**Catalogs**
- Proved: an accepted submission saves just the messages and languages that were sent, and a deletion removes its catalog. Neither touches another catalog, and no other route can change one. A member's well-formed submission is accepted if its languages are configured and no mistake was found in its messages. Finding mistakes is only tested.
- Proved: each message that a fetch serves is the stored translation of its key's present text and context, in that language, and has the language's present plural forms. So neither older wording nor a near match is served. Every other key is listed as missing, and those whose jobs have drafts as in review. The order of those lists is only tested.

**Jobs**
- Proved for every route: a source has a job in a language exactly when some catalog needs it and it has no translation to serve, and it never has two. So each message that's fetched is either served, or missing with one job. Whoever holds a job still translates into its language. Those proofs start from an empty store, and aren't checked as the server runs, so they take on trust that older saved data was in order.
- Proved for every route: a job keeps its source. It's only claimed when it's free or its time is up, by one of that language's translators, and only its holder or an admin can release it. A job that's withdrawn loses its holder and its draft.
- Only tested: that a free job is handed out, in the queue's order and for an hour, that reported jobs go first, and that a job keeps its id and its holder for as long as it's needed. The queue is compared with a plain model that has three translators, review, reports and passing time, and is tried with races, crashes and a full disk.

**Access**
- Proved: no route lets anyone but a team's members change its catalogs, or anyone but an admin change languages, glossaries or rights. A translation can only be removed by an admin, or by a member of a team that's being served it, as any team is that submits the same text and context.
- Proved: only a team's members can fetch its catalogs. What an outsider gets from a fetch, or from asking for that team's list, doesn't depend on those catalogs, even if it's a refusal.
- That leaves out the jobs, drafts and translations that a catalog leads to, which are shared on purpose. Translators see every team's texts, and a team that submits a text can tell that another has sent it too.
- Proved: a submission's messages are only parsed once the caller has been found in its team.
- Only tested: other replies don't give a catalog away, a list is made for the real caller, and only the right people can read queues, glossaries and rights.
- Only tested: everyone who joins can be given rights. That's tried with each ASCII character in each part of a name.

**The rest**
- Checked on every change, which is refused otherwise: a team keeps to its quota of catalogs, and a translator holds one job in a language.
- Only tested: blank text and branches are refused, and older data opens even if it would be refused today. Setting `wide_forms`, glossary terms, suggestions, paging and the report of what a submission changed are only tested too. Scripts run the largest requests through the built server. slow/shared_messages.stet, which the gate doesn't run, deletes a catalog whose messages 200 others share.
