# Reviews

## 2027-01-07, at 0add69f
Everything below was seen on the built server. What a reader sees in the bug is ICU's own output.

### Bug: a replacement can garble a message, and count it as replaced
README.md says that a translation is skipped, and left whole, "if the change would break its placeholders, tags or branches". So in each case here, the right answer is `replaced: 0`, with the source in `skipped` and the old text still served. The program replied `{"replaced": 1, "skipped": []}` and served the new text. The admin gets no warning, and has no undo. NOTES.md's finer rule, that the new text passes an answer's check, lets these through. An ordinary name doesn't set it off.

`fr` has the forms `one` and `other`, and no review.

1. **A placeholder becomes raw text.** `Hello {name}, the file of {name} is not ready` is served as `Bonjour {name}, le dossier de {name} n'est pas prêt`. Replace `dossier de ` with `dossier d'`. Anne now reads "Bonjour Anne, le dossier d{name} nest pas prêt".
2. **Part of a name becomes the count.** `{n, plural, one {# offer at Desk 1} other {# offers at Desk 1}}` is served as `{n, plural, one {# offre au guichet 1} other {# offres au guichet 1}}`. Replace `guichet 1` with `guichet #1`. A reader with 5 offers now reads "5 offres au guichet 51".
3. **A branch goes to other readers.** `{n, plural, =0 {No days} one {# day} other {# days}}, room 0` is served as `{n, plural, =0 {Aucun jour} one {# jour} other {# jours}}, salle 0`. Replace `0` with `9`. The label `=0` becomes `=9`, so a reader with 9 days reads "Aucun jour".

### For the owner to decide
README.md or NOTES.md allows each of these, but they could hurt a user. The worst are first.

- **An answer can add a script to some sources.** For `<a title="Home > Tax" href="/tax">Tax</a>`, the answer `<a title="Home > Impôts" href="//evil.example" onclick="x()">Impôts</a>` is accepted. So is new code between a source's `<script>` tags, and a `javascript:` address in a Markdown link. The team isn't warned when it submits such a source.
- **A common French slip is accepted if the placeholder is also used elsewhere.** A translator may send `Bonjour {name}, le dossier d'{name} n'est pas prêt` for the source in case 1, and readers see the same raw `{name}`.
- **Switching review off can clear `wide_forms`.** README.md has an admin do that for a replacement. If the request has just `plural_forms` and `needs_review`, Ukrainian loses its wide `one`. Then `one {один день}` is accepted, which says "one day" for 21 days, and it's still served once `wide_forms` is put back.
- **Numbered tags can be dropped, and can't be kept.** For `Read <0>the terms</0>`, as some libraries write a link, `Lisez <0>les conditions</0>` gets 422 and `Lisez les conditions` is accepted. An older translation that has them is skipped by a replacement.
- **Tags needn't pair up, and words in them can't be translated.** `</a>Payez <a href="/x">` is accepted. `Press <Enter>` can't become `Appuyez sur <Entrée>`, and nor can an image's `alt` change.
- **Other placeholders go unchecked.** `Hi %s and %1$d` is taken as plain text, so `Salut` is accepted.
- **An invisible text is accepted.** `Send` can be answered with just a zero-width space, or replaced by one.
- **An answer may show a placeholder in a case where the source doesn't.** For `{g, select, guest {Hello} other {Hello {name}}}`, the `guest` branch may have `{name}`, which a form may not pass for a guest. Two selects of one name can also trade their words.
- **Older translations aren't checked again.** One with an added `<script>`, accepted by the first release, is served after an upgrade, and after a replacement in it.
- **After a replacement, the glossary refuses the new name** unless it's waived, and accepts the old one, until an admin updates it.
- **Terms that differ only in case or punctuation overwrite each other,** with a 200. Setting `C#` removed `C++`, and `us` removed `US`.
- **A replacement can make a catalog too large to fetch,** against rule 13. It took a contrived one: 20,000 keys that share a translation, which grew from 150 to 30,000 bytes. The fetch went from 200 to 507.

### What else was tried, with no fault found
- 20,000 translations, made through the routes. A replacement took 0.5 to 1.1 s. It was repeated under an idempotency key, also after a restart, killed partway, and raced with others and with fetches, claims and submissions. It was always made in full or not at all. `skipped` was in byte order, with odd text too.
- About 42,000 generated answers in seven languages, with nesting, offsets, exact counts and slips, against a separate model of what each reader sees. No accepted one lost a reader a placeholder. The shortest refusals of answers with no planned slip were read, and follow NOTES.md.
- Answers of up to 32,000 bytes with 500 branches, a catalog of 20,000 messages, a team's 1,001st catalog and repeated keys.
- Four translators reviewing 300 jobs at once, eight copies of one report at once, and the order of reported jobs across a kill.
- Strangers, people without rights, look-alike names, and a page's cursor from another team or language.
- Data saved by the first release (2fe6ae1), and README.md's example.
