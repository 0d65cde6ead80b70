# Reviews

## 2027-01-08, at 89e7531

**No bug was found.** The gaps below were all seen, but README.md or NOTES.md allows each, or an owner could have wanted it.

### What was tried
- **Judging, on the built server.** Six reviewers raced through 60 contests and 12 studies while it was killed four times. All 1,200 accepted verdicts were kept, every range matched a separate model, and there were exactly 72 mails. With 10,000 searches, the queue took 0.1 s and a restart 0.4 s.
- **Mail.** Odd subjects and addresses, a relay that refuses one author while others' mail goes, restarts, and missing settings. In scenes, 40 waiting mails all went within 10 minutes of a 30-hour outage, or 20 if the relay had hung.
- **Access.** Visitors and reviewers at the analysts' calls, calls held back across a demotion or a disabling, former analysts, and a restart after the first admin was demoted.
- **Input.** 36 ways of numbering, typed and in a study's file. Files that were cut short, doubled, too large or UTF-16, or had blank rows or odd line ends. 20,000 drawn rankings through the text of "Start from a copy".
- **The page, in scenes.** Its scores, range and winner after each of 120 verdicts, against separate arithmetic. Double clicks, lost replies, going offline, drafts beside copies, a reviewer signing in at an analyst's browser, and the longest text in Chromium.

### For the owner to decide
The worst come first. "The ten" are the ticket's titles, from Baker to Welder.

1. **Should a study's form warn about the cells that it ignores?** They can change the result, and the form shows only counts of searches and ads.
   - With a column headed `Company`, where old has the ten at Acme and new has the ten at Zenith, twenty ads become ten. The study is a tie at once, with nothing to judge.
   - With Title as the last column, the unquoted rows `a,old,1,Baker, nights` and `a,new,1,Baker, days` become one ad, "Baker", which nobody is asked about.
2. **Should more kinds of list marker be taken off or refused?** With old typed as `#1: Baker` or `1-Baker` and new left bare, reviewers saw "#1: Baker" and "#2: Barista", and then "Barista" as another ad. So they see the method and the place, and one ad can get two verdicts. `1 — Baker`, `1.) Baker` and `• Baker` leave a mark that gives away the method and splits the ads too. A study with nine of ten titles numbered shows "1. Baker". Only a contest's form has a preview that would reveal it.
3. **Should ads that nearly match be pointed out?** Each of these pairs makes two ads, which are judged separately, so identical rankings can have a winner: `Baker’s mate` and `Baker's mate`; `Baker` and `Baker | Acme`; and `Baker | Acme` with and without a tab at its end.
4. **Is the rule on parts strict enough?** With summaries on ten of old's lines and one of new's, the reviewer's ads alternated between a summary and none. With old in capitals, they got "BAKER" and then "Florist".
5. **Should mail that's already waiting outlast a start without SMTP?** A result was waiting for the relay, and the server then ran for five minutes with SMTP unset. The mail never came once SMTP was back, and the log said only that the queue had recovered. NOTES.md asks just about results that are settled while it's unset.
6. **Should a former analyst be kept from contests that they can't have seen?** Both of these are told "you could see its rankings as an analyst".
   - After the demotion, someone enters a new search with one known ad, and then the same search with only new ads. The second contest is refused too, though its search and ads were all first entered after the demotion.
   - Someone is invited as an analyst by mistake, and again as a reviewer before they've ever signed in. They're kept from every earlier contest and ad.
7. **Should disabling an analyst stop a read that's on its way, as demoting does?** One began a call for the list of contests, was disabled, and finished it a second later. The reply had the range of a contest that was entered after they were disabled. A report was sent in the same way. A call held for four seconds failed, and so did a disabled reviewer's verdict.

### Smaller things
- Lines such as `1:<tab>Baker`, `1. <tab>Baker` and `1) | Baker` are refused with "Ad 1 has no title", though `1.<tab>Baker` is accepted.
- In a copy, "Clear" brings back the copied text, and doesn't empty the form.
- A search of 118 letters with no space runs off the side of its report.

## 2027-01-08, a second review, at c3b0648

**Two bugs were found.** Both need unusual text. "The ten" are as above, and "bakery's" are the ten with Florist in place of Baker.

### Bugs
1. **A former analyst can judge a search that they entered themselves, if it has odd spacing and comes back in a study.**
   - Input: Ann, an analyst, enters four contests of the ten against bakery's. Their searches are `night  nurse` with two spaces, `day porter` with a no-break space, `school cook` after a direction mark (U+200E), and `plain search`. She's made a reviewer. An admin then enters a study of the same four searches, character for character. It has the same titles in the same places, now with the employer Acme, so its ads count as new.
   - Right answer: she's kept from all four. NOTES.md says that she "only judges contests whose search and ads were all first entered after that", and is "kept from each search as from any contest". README.md excepts only a search that has been reworded.
   - What happened: she was refused just `plain search`, and her queue had the other three. She judged both of night nurse's ads, whose methods she knew, and moved the study 10 points towards the new method.
   - Typing the two spaces again in a contest is refused, as it should be. But after a contest for `night nurse`, a contest with two spaces, a no-break space or a zero-width space at its end is open to her. The list of contests shows one space for two.
2. **A part with nothing visible in it can count as given.** NOTES.md says that it doesn't. Here `<ZWJ>` is a zero-width joiner, U+200D.
   - Input: old is the ten, and new is the ten with `Baker | <ZWJ>` as its first line. Right answer: ten ads and a tie, since neither Baker has an employer. What happened: there were eleven ads, and the reviewer was asked about "Baker" twice. With unsuitable and then suitable, the report said "The new method wins", by 10. The preview did say that the rankings share 9 ads.
   - Input: old begins `Baker | Acme | Leeds | Days.` and new begins `Baker | Acme | Leeds | <ZWJ>`. Right answer: it's accepted, since a shared ad needs its summary only once. What happened: the form said "“Baker” has a different summary in each ranking. Keep just one." The server refuses such a pair too.

### What was tried
- **Upgrades.** Three earlier releases, including the first, were built and filled, and then replaced by this one while a reviewer had a verdict chosen. Every report, queue and history was unchanged, the verdict was saved, and just its result was mailed. Going back and forward again kept every contest, though the first release refused to start.
- **The built server, driven from Chromium.** Judging by keys, Back and Forward, choosing a corrected file again, drafts in two tabs, and a study's download. Reports that were open while their reader was demoted or disabled, Back after signing out, and signing in at a report's address. The form checked each of five files of about 1 MB within 1.2 s. With 3,000 searches waiting and another reviewer at work, a verdict took 0.1 s.
- **Accounts.** Odd and repeated addresses, replaced and used links, a changed password, two admins demoting each other at once, and ADMIN_EMAIL naming a member.
- **The data folder.** A second server and a damaged journal both stopped the start, and so did a missing folder with DATA_THERE. A journal that was cut short lost its last verdicts, with a warning in the log. A linked folder worked.
- **Input.** Stray quotes, other separators, repeated headings, huge places and control characters in a study's file. Tables and extra columns pasted into a ranking.
- **Not tried:** backups and the Dockerfile, since `stet deploy docker` needs a tool that this machine lacks. `stet release` passed, but couldn't verify, for the same reason.

### For the owner to decide
These follow on from the seven above, with the worst first.

8. **Should a pasted column of scores or places be caught?** Rows of title, employer, location and score are accepted, and the score is the summary. The reviewer saw "0.99" on old's first ad and "40" on new's, and the preview shows a summary only as a tooltip. With the place as the third column, it's the location, so swapping two ads made twelve ads and a range of 19 either way, where it should be 1.
9. **Should disabling an admin end the invitations that they sent?** One invited another address as an admin, and was then disabled. The link still worked, and that new admin enabled the first again.
10. **Should a title that begins with a digit be safe in a list such as `1.Baker`?** README.md names this limit. With old numbered that way and new bare, `4.2nd line support` kept its number while the other nine lost theirs. The reviewer saw it beside "2nd line support", and identical rankings ended as New by 7. The other way round, an unnumbered first line of `1 - 2 days cleaner` was shown as "2 days cleaner".
11. **Should contests that the first release saved be dated by their ads too?** README.md names this gap. One that had the same rankings as an earlier contest, under another search, stayed in a former analyst's queue after the upgrade.

### Smaller things
- Someone who is invited, disabled and enabled again is listed as "invited", but their link is dead and the form for a forgotten password mails them nothing. Inviting them again works.
- In a window 820 pixels wide, the two rankings cut a title to about 18 characters if its ad is in only one, and the tooltip has just the summary.
- On a phone, with summaries of 450 characters or more, the next ad opens with its title under the header or off the screen.
- After choosing a file for a study, leaving the form and coming Back empties it. A notice quotes the name that was typed.
