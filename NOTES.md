# Notes

## Open questions about the spec
- **Is an answer refused if it lacks a "required" glossary term?** The spec only makes placeholders and plurals a condition. Here it is refused, unless the translator waives that term by name, since a word may be inflected or used in another sense.
- **Which message syntax?** The spec names none. Here it's ICU MessageFormat, without `selectordinal`, for which a language would need a second list of forms.
- **Is earlier work shared between teams?** Here it is. Two teams that send the same text in the same context get the same translation, even if both left the context empty.
- **What if a language gains a plural form?** Here its translations that lack the form stop being served, and go back in the queue.

## Rules that must always hold
1. An accepted translation has exactly the placeholders of its source.
2. A translation that's accepted or served has every plural branch configured for its language.
3. A translation of older wording is never served as current.
4. Only exact matches in the same context are reused without a translator.
5. No message is forgotten or translated twice: each is either served, or listed as missing with one job for it.
6. A job has one translator at a time, who works in its language, and only they can answer it.
7. Only a team's members can read or change its catalogs.
