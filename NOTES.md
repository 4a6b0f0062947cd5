# Notes

## Rules that must always hold
1. An accepted translation has exactly the placeholders and tags of its source. No reader loses a tag, and it adds no attribute or script.
2. A translation that's accepted or served has every plural branch configured for its language.
3. A reader who'd see the count in the source never gets a wide form's branch without it, unless the answer shows it elsewhere.
4. An accepted answer never quotes words that its source doesn't quote.
5. A translation of older wording is never served as current. Only exact matches in the same context are reused without a translator.
6. No message is forgotten or translated twice: each is either served, or listed as missing with one job for it.
7. A job has one translator at a time, who works in its language, and only they can answer it.
8. While a language needs review, no translation is accepted unless two different translators have each sent that very text for that job.
9. Only a team's members can read or change its catalogs.
10. Only an admin, or a member of a team that's being served a translation, can take it back.
11. Only an admin can make a replacement. It changes nothing but words, in only those translations of that language which hold `find`, and every message that was served still is.
12. Everyone who joins can be given rights.

## Other rules
Matching
- A match is byte for byte, so case, spacing and Unicode form all count. Catalogs are taken to share one source language.
- Two teams that send the same text share its translation even if both left the context empty.
- Translations outlast their catalogs, so going back to an old wording brings its translation back.
- A catalog with one message that can't be parsed is refused whole. Of two submissions, the later wins.
- Names and cases are ASCII letters, digits and underscores. A name that's all digits is 0 to 32767, with no 0 in front. A saved source with another number can't be answered until its team mends it.
- Markup is unsafe if a browser would find it so in the source as it's written, or as ICU shows it, so `''` can open a value too. That includes an end tag, a value that's never closed, and a tag that holds another `<` or a choice.
- A saved source that's invisible can still be answered and retracted, but not submitted again.
- A saved source with unsafe markup keeps its job, and any translation. An answer to it that can't be parsed gets `syntax`, and not `unsafe_markup`.
- `selectordinal` isn't supported.

Accepted translations
- If a language gains a plural form, its translations that lack the form stop being served, and go back in the queue.
- Losing a form, or a change to `wide_forms`, opens no job. Even a translation with a lost count or an added script is served until an admin retracts it or a team reports it.

Answers
- A placeholder's type, style and offset are part of it, and a plural's `#` is a placeholder, with that offset. Placeholders may move and repeat, even into a branch where the source doesn't have them, so a form should pass every argument in every case.
- Each branch has to show the placeholders that the source shows in the same case, and another choice only makes up for one by showing it in every branch. A plural's own count, and nothing else, may be spelled out in its `=N`, and in a `zero`, `one` or `two` that isn't wide.
- A wide form's branch has to show what the source's `other` shows. The source's branch of that name counts as `=0`, `=1` or `=2`, plus any offset, unless the source has that one too. So the wide branch has to show what the source shows for that count as well, unless the answer has that exact branch.
- A plural may have forms that its language doesn't need, and may add or drop `=N` branches, but those don't stand in for a form.
- If it drops an `=N`, each form that N may take has to show what that branch showed. That's every form, unless N, less any offset, is 0, 1 or 2 and the language has `zero`, `one` or `two`. In a language without `one`, the source's `one` counts as `=1`.
- Each select keeps exactly its source's cases. Where the source has several of one name, each of the answer's has to match one that the same reader may see, and none may be lost from a branch. Selects may move and repeat, so two of one name with different cases can trade their words unnoticed.
- A branch may be blank only if the source has a blank one in a choice of that name. A blank `=0` or `zero` only excuses those two, and never a wide `zero`. Where `zero` is wide, a blank one also excuses the `=N` that it counts as.
- A space or a `''` inside a quotation counts as words. The source's own quotations may move and repeat. An answer that can't be parsed gets `syntax`, and also `stray_quotation` for any that came before the mistake, or never ends.
- A tag counts wherever it's written, even in a quotation or a placeholder's style, and so does a stray `<`. A source with a stray one in a style can't be answered until its team mends it. After a `<`, white space and digits may be any of Unicode's.
- A tag can't move to where it would be shown differently. So one with a `#` outside any style, such as `<a href="#top">`, can't move into or out of a plural, and nor can one with a `#`, a brace or an apostrophe move into or out of a quotation.

Jobs
- A translator holds one job in a language at a time. Claiming again returns the same one, and renews it.
- Reported jobs go out first, in the order of their reports, and then the rest, oldest first. A released job goes to the very back, even a reported one, whether it was given back, its draft was rejected or its holder lost the language. A draft or a lapsed claim doesn't move it.
- After an hour another translator may take a job. Until one does, its holder can still answer.
- A job that no catalog needs any more is withdrawn, even if it's claimed, and an answer to it gets 404.
- Someone who loses a language loses their job in it at once.

Review
- Every answer is checked under the present forms and glossary, with its own waivers, even one that repeats a draft. A refused one changes nothing.
- An approval has to match the draft byte for byte. An answer that becomes the draft frees the job. A draft that was replaced or rejected counts for nothing.
- A draft is never served, reused or suggested. It outlasts a release, a lapsed claim, its author's rights and a change to the forms or the glossary, and goes when its job is withdrawn.
- A draft's `waived_terms` are the required terms that it lacked when it was sent, spelled as the glossary had them then.
- If review is switched off, drafts still wait and are `in_review`, but their authors may be handed them, and any answer that passes is accepted. An author who holds such a job when it's switched on again keeps it, and claiming again returns it, but they can't approve it.

Rejections and reports
- A job's `feedback` stays until the job is done or withdrawn. An admin's retraction gives none.
- Translators aren't told a report's team or key, but they see its reason as it was written.
- Reports are unlimited, and the log says who made each.
- A bad reason gets 400 even if the request would also be refused for something else.

Replacements
- `find` is matched in a translation as it's written, including its placeholders, tags and branch labels. A translation has every occurrence replaced, or is skipped whole.
- The new text can't have a stray `<`, and may only quote words as the old text or the source does. It needn't pass the rest of today's check of an answer.
- In an older translation that has unsafe markup, only the words before its first `<` can be replaced, since the rest may be code.
- A translation that's out of service for lacking a plural form is changed too. It stays out of service, and its job stays open.
- A changed translation keeps its translator, and its age among the suggestions.

Glossary and suggestions
- An answer that lacks a required term is refused, unless the translator waives that term by name.
- A term is required if the source has it as whole words, whatever their case and punctuation, so "form" and "forms" need an entry each. The answer needs one of its translations somewhere, even inside a longer word, and there i, ı, I and İ are one letter. A soft hyphen parts words. Words inside a tag don't count, in a source or an answer, and no phrase is found across a tag.
- A term can't have a slash, but "and or" finds "and/or".
- A change to the glossary applies to answers from then on, and not to accepted ones.
- Up to three suggestions are sent, each at least 40% alike by runs of three characters. They come from any team and context. Finding them reads all of the language's translations, at about 4 ms a thousand, or 140 ms if their sources are the longest allowed. A claim fails if that takes 10 s.

People
- An admin has no access to a team's catalogs without joining it. Translators see every team's texts and contexts, but not their keys or whose they are. A team can tell from `jobs_opened`, or from a translation that's served at once, that another has sent the same text and context.
- A team exists as soon as someone is put in it. Languages and accounts can't be removed.

Limits
- A catalog may have 24 languages, 20,000 messages times languages, and a body of 1 MiB. A team may have 1,000 catalogs.
- There's no quota in bytes. The largest catalog takes about 100 MB of memory with its jobs, and 800 MB if each has the longest draft, so a team can fill the server long before it has 1,000, and then nobody can submit or answer.
- A key may have 200 bytes, a context 1,000, a source 4,000 and an answer 32,000. A source or an answer can't have characters below the space other than tabs and line breaks.
- A reason may have 1,000 bytes. `find` and `replace` may have 200 each, and only the characters that an answer may.
- A message may have 500 placeholders, not counting its tags, and 500 branches, nested 8 deep. That goes for answers too, so a source with over 80 different plurals can't be put into a language with six forms.
- A fetch that needs over 256 MiB of memory gets 507, as one of 20,000 of the longest answers would.
- A replacement is made in full or not at all, and other writes wait for it, about a second for 20,000 sentences. It gets 413 if the changed translations come to over 64 MiB with their sources and contexts, as 2,100 of the longest would, and 422 if it takes 20 s.
- A term may have 50 translations, and each may have 200 bytes, as may the term.
- A list's `limit` is 1 to 200.
