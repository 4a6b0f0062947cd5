# Reviews

## 2027-01-07, at 0add69f
Everything below was seen on the built server. What a reader sees in the bug is ICU's own output.

### Bug: a replacement can garble a message, and count it as replaced
README.md says that a translation is skipped, and left whole, "if the change would break its placeholders, tags or branches". So in each case here, the right answer is `replaced: 0`, with the source in `skipped` and the old text still served. The program replied `{"replaced": 1, "skipped": []}` and served the new text. The admin gets no warning, and has no undo. NOTES.md's finer rule, that the new text passes an answer's check, lets these through. An ordinary name doesn't set it off.

`fr` has the forms `one` and `other`, and no review.

1. **A placeholder becomes raw text.** `Hello {name}, the file of {name} is not ready` is served as `Bonjour {name}, le dossier de {name} n'est pas prêt`. Replace `dossier de ` with `dossier d'`. Anne now reads "Bonjour Anne, le dossier d{name} nest pas prêt".
2. **Part of a name becomes the count.** `{n, plural, one {# offer at Desk 1} other {# offers at Desk 1}}` is served as `{n, plural, one {# offre au guichet 1} other {# offres au guichet 1}}`. Replace `guichet 1` with `guichet #1`. A reader with 5 offers now reads "5 offres au guichet 51".
3. **A branch goes to other readers.** `{n, plural, =0 {No days} one {# day} other {# days}}, room 0` is served as `{n, plural, =0 {Aucun jour} one {# jour} other {# jours}}, salle 0`. Replace `0` with `9`. The label `=0` becomes `=9`, so a reader with 9 days reads "Aucun jour".

### For the owner to decide
README.md or NOTES.md allows each of these, but they could hurt a user. The worst are first.

- **An answer can add a script to some sources.** For `<a title="Home > Tax" href="/tax">Tax</a>`, the answer `<a title="Home > Impôts" href="//evil.example" onclick="x()">Impôts</a>` is accepted. So is new code between a source's `<script>` tags, and a `javascript:` address in a Markdown link. The team isn't warned when it submits such a source.
- **A common French slip is accepted if the placeholder is also used elsewhere.** A translator may send `Bonjour {name}, le dossier d'{name} n'est pas prêt` for the source in case 1, and readers see the same raw `{name}`.
- **Switching review off can clear `wide_forms`.** README.md has an admin do that for a replacement. If the request has just `plural_forms` and `needs_review`, Ukrainian loses its wide `one`. Then `one {один день}` is accepted, which says "one day" for 21 days, and it's still served once `wide_forms` is put back.
- **Numbered tags can be dropped, and can't be kept.** For `Read <0>the terms</0>`, as some libraries write a link, `Lisez <0>les conditions</0>` gets 422 and `Lisez les conditions` is accepted. An older translation that has them is skipped by a replacement.
- **Tags needn't pair up, and words in them can't be translated.** `</a>Payez <a href="/x">` is accepted. `Press <Enter>` can't become `Appuyez sur <Entrée>`, and nor can an image's `alt` change.
- **Other placeholders go unchecked.** `Hi %s and %1$d` is taken as plain text, so `Salut` is accepted.
- **An invisible text is accepted.** `Send` can be answered with just a zero-width space, or replaced by one.
- **An answer may show a placeholder in a case where the source doesn't.** For `{g, select, guest {Hello} other {Hello {name}}}`, the `guest` branch may have `{name}`, which a form may not pass for a guest. Two selects of one name can also trade their words.
- **Older translations aren't checked again.** One with an added `<script>`, accepted by the first release, is served after an upgrade, and after a replacement in it.
- **After a replacement, the glossary refuses the new name** unless it's waived, and accepts the old one, until an admin updates it.
- **Terms that differ only in case or punctuation overwrite each other,** with a 200. Setting `C#` removed `C++`, and `us` removed `US`.
- **A replacement can make a catalog too large to fetch,** against rule 13. It took a contrived one: 20,000 keys that share a translation, which grew from 150 to 30,000 bytes. The fetch went from 200 to 507.

### What else was tried, with no fault found
- 20,000 translations, made through the routes. A replacement took 0.5 to 1.1 s. It was repeated under an idempotency key, also after a restart, killed partway, and raced with others and with fetches, claims and submissions. It was always made in full or not at all. `skipped` was in byte order, with odd text too.
- About 42,000 generated answers in seven languages, with nesting, offsets, exact counts and slips, against a separate model of what each reader sees. No accepted one lost a reader a placeholder. The shortest refusals of answers with no planned slip were read, and follow NOTES.md.
- Answers of up to 32,000 bytes with 500 branches, a catalog of 20,000 messages, a team's 1,001st catalog and repeated keys.
- Four translators reviewing 300 jobs at once, eight copies of one report at once, and the order of reported jobs across a kill.
- Strangers, people without rights, look-alike names, and a page's cursor from another team or language.
- Data saved by the first release (2fe6ae1), and README.md's example.

## 2027-01-07, second review, at 79c2781
Everything below was seen on the built server. The code hasn't changed since the review above, so its bug is still open.

### Bug: someone who joins under an email address can never be given rights
1. `POST /join` with `{"name": "marie.dupont@example.org", "password": "a long password"}` gets 200. She can log in, and the admin's `GET /people` lists her under that name.
2. The admin sends `PUT /people/marie.dupont@example.org/rights` with `{"teams": ["tax"], "languages": ["fr"]}`, where `fr` is configured.

The right answer is 200, with those rights. README.md says that the route replaces someone's teams and languages, and neither it nor NOTES.md rules out such a name. If addresses aren't wanted as names, it's the join that should be refused.

The program replied 404 `not_found`, "it wasn't found", and did so again with `%40` for the `@`, and after a restart. Her claim gets 403 and her submission 404, so she can do no work. No route renames or removes the account, and nothing tells her or the admin that she has to join again under another name. `marie@tax` fails in the same way. `marie.dupont` works, and so does an address that was given as `ADMIN_NAME`.

### For the owner to decide
README.md or NOTES.md allows each of these, or says nothing, but they could hurt a user. The worst are first.

- **A leaked password can't be changed, and an admin can't be removed.** After a restart with a new `ADMIN_PASSWORD`, the old one still logs in, and the new one gets 401. A new `ADMIN_NAME` adds a second admin, and the first keeps their powers, even with their rights emptied.
- **An answer can change a web address or a phone number that isn't in a tag.** For `Call 0800 123 or see https://tax.example/help`, `Appelez le 0899 666 ou voyez https://evil.example/help` is accepted. With "tax" in the glossary, an answer that keeps `https://gov.example/tax` as it is gets `missing_term`.
- **A late retraction removes the correction.** A team reports `Payez 1000 £`, and a translator corrects it. An admin who saw the same slip then retracts the source, gets 204, and the right text is gone, even from the suggestions. Reports are guarded against this, but a retraction doesn't name the translation.
- **A reported text can go straight back.** Without review, `Payez 1000 £` is accepted and served again just after it was reported, and the feedback is dropped.
- **Two teams that leave the context empty share a meaning.** One team's `Close` was translated as `Fermer`. Another's `Close`, under the key `distance`, was served as `Fermer` at once, and no translator saw it.
- **One team can stop the others' submissions.** With `STET_MEMORY=1G`, seven of the largest catalogs and about 120 small ones filled the server, and another team's one-word catalog got 507. Fetches, claims and a short answer still worked, as did a restart and deleting catalogs.
- **A required term can go unused, with no waiver.** "job centre" isn't required for `Call the job&nbsp;centre` or `Call the job<br>centre`, so the translator is never shown it. And one use is enough even in a branch that nobody reads, such as a French `few`.
- **The glossary drops symbols and superscripts,** as well as punctuation. The term `m²` is required for `I'm here`, and `£100` for `Pay 100 days`. Setting `m³` removed `m²`. Greek in capitals, which has no accents, isn't matched: `ΑΙΤΗΣΗ` is refused for "αίτηση" unless the term is waived.
- **Some right translations can't be written.** Polish can't turn `{n} days left` into a plural, and French can't turn `{d, date, MM/dd/yyyy}` into `dd/MM/yyyy`. Both get 422. The translator has no way to tell the team, and can only release the job or send a wrong answer.
- **Moving a message to another catalog loses its draft,** if the old catalog is submitted first.

### What else was tried, with no fault found
- 20,000 generated steps against a separate model, with kills: receipts, revisions, fetches, changes of forms, retractions, and paging through jobs, catalogs and glossaries, among teams and languages whose names begin alike. Each of 4,635 claims had the right terms and suggestions, in the right order.
- 14,000 generated sources with quotations, tags and nesting. ICU loaded each of the 4,502 that were accepted, and none broke a claim. Sent back as its own answer, one was only refused if it had a stray `<`.
- 100,000 translations, put straight into the store. A claim took 0.3 s, and 100 at once all succeeded within 11 s, while a fetch took under 0.1 s. Adding a form, dropping it, a replacement and a restart each took up to 2 s. A replacement that was repeated under its key wasn't made twice, though if its reply was large, the repeat got 409 `already_done`.
- Answers built to be slow, with thousands of tags, combining marks or 400 required terms. None took over 0.1 s.
- Misspelled, null and repeated fields, bad UTF-8, odd keys, odd terms in a path, and bad cursors.
- Data files that were cut short, changed, missing or reached through a link, and a second server on the same data. The server kept every translation or refused to start, except that a journal cut in half after a kill was read up to the cut, with a line in the log. If the data's folder is swapped for a copy while the server runs, later writes still succeed, but the copy doesn't get them.
- An upgrade from the release before review (32f9146), with a job held across it.

A claim that lapses after its hour wasn't tried on the built server.
