# Reviews

## 2027-01-08, at 89e7531

**No bug was found.** The gaps below were all seen, but README.md or NOTES.md allows each, or an owner could have wanted it.

### What was tried
- **Judging, on the built server.** Six reviewers raced through 60 contests and 12 studies while it was killed four times. All 1,200 accepted verdicts were kept, every range matched a separate model, and there were exactly 72 mails. With 10,000 searches, the queue took 0.1 s and a restart 0.4 s.
- **Mail.** Odd subjects and addresses, a relay that refuses one author while others' mail goes, restarts, and missing settings. In scenes, 40 waiting mails all went within 10 minutes of a 30-hour outage, or 20 if the relay had hung.
- **Access.** Visitors and reviewers at the analysts' calls, calls held back across a demotion or a disabling, former analysts, and a restart after the first admin was demoted.
- **Input.** 36 ways of numbering, typed and in a study's file. Files that were cut short, doubled, too large or UTF-16, or had blank rows or odd line ends. 20,000 drawn rankings through the text of "Start from a copy".
- **The page, in scenes.** Its scores, range and winner after each of 120 verdicts, against separate arithmetic. Double clicks, lost replies, going offline, drafts beside copies, a reviewer signing in at an analyst's browser, and the longest text in Chromium.

### For the owner to decide
The worst come first. "The ten" are the ticket's titles, from Baker to Welder.

1. **Should a study's form warn about the cells that it ignores?** They can change the result, and the form shows only counts of searches and ads.
   - With a column headed `Company`, where old has the ten at Acme and new has the ten at Zenith, twenty ads become ten. The study is a tie at once, with nothing to judge.
   - With Title as the last column, the unquoted rows `a,old,1,Baker, nights` and `a,new,1,Baker, days` become one ad, "Baker", which nobody is asked about.
2. **Should more kinds of list marker be taken off or refused?** With old typed as `#1: Baker` or `1-Baker` and new left bare, reviewers saw "#1: Baker" and "#2: Barista", and then "Barista" as another ad. So they see the method and the place, and one ad can get two verdicts. `1 — Baker`, `1.) Baker` and `• Baker` leave a mark that gives away the method and splits the ads too. A study with nine of ten titles numbered shows "1. Baker". Only a contest's form has a preview that would reveal it.
3. **Should ads that nearly match be pointed out?** Each of these pairs makes two ads, which are judged separately, so identical rankings can have a winner: `Baker’s mate` and `Baker's mate`; `Baker` and `Baker | Acme`; and `Baker | Acme` with and without a tab at its end.
4. **Is the rule on parts strict enough?** With summaries on ten of old's lines and one of new's, the reviewer's ads alternated between a summary and none. With old in capitals, they got "BAKER" and then "Florist".
5. **Should mail that's already waiting outlast a start without SMTP?** A result was waiting for the relay, and the server then ran for five minutes with SMTP unset. The mail never came once SMTP was back, and the log said only that the queue had recovered. NOTES.md asks just about results that are settled while it's unset.
6. **Should a former analyst be kept from contests that they can't have seen?** Both of these are told "you could see its rankings as an analyst".
   - After the demotion, someone enters a new search with one known ad, and then the same search with only new ads. The second contest is refused too, though its search and ads were all first entered after the demotion.
   - Someone is invited as an analyst by mistake, and again as a reviewer before they've ever signed in. They're kept from every earlier contest and ad.
7. **Should disabling an analyst stop a read that's on its way, as demoting does?** One began a call for the list of contests, was disabled, and finished it a second later. The reply had the range of a contest that was entered after they were disabled. A report was sent in the same way. A call held for four seconds failed, and so did a disabled reviewer's verdict.

### Smaller things
- Lines such as `1:<tab>Baker`, `1. <tab>Baker` and `1) | Baker` are refused with "Ad 1 has no title", though `1.<tab>Baker` is accepted.
- In a copy, "Clear" brings back the copied text, and doesn't empty the form.
- A search of 118 letters with no space runs off the side of its report.
