# Notes

A *contest* is one sample search, with the top ten ads from an old and a new matching method. A *study* is many searches with one result. Each of its searches is a contest, and follows a contest's rules unless one below says otherwise.

## Open questions
- In keeping a former analyst out, should "book keeper" be the same search as "bookkeeper"? It isn't. "Apart from spacing" means what it does for ads and for a study's searches, where any gap between two words matches any other.

## Rules that must always hold

### Who may see and do what
- **A visitor** can only sign in. People join by invitation, since a stranger's verdict couldn't be taken back.
- **A reviewer** sees the searches that need a verdict, the one ad on offer for each, and their own verdicts. They mark that ad suitable or unsuitable.
- **An analyst** enters contests, sees every contest in full, and sees who has an account. They can pause, resume or delete their own contests. The same goes for studies.
- **An admin** is an analyst who also gives out roles, and can pause, resume or delete anyone's contest or study.
- Nobody but an admin can give anyone access to the app. Only an admin invites someone, sends an invitation again, withdraws one, or disables or enables an account. An analyst who tries is refused as forbidden, nothing changes, and no mail is sent.
- The form for a forgotten password also works for someone who is still invited. Anyone can have it mail that address a new link, which replaces the old one and expires when that would have. It gives nobody else access.
- Nobody joins by an invitation once its sender has been disabled or has stopped being an admin. It's withdrawn at that moment, and restoring the admin doesn't restore it. README.md excepts those from earlier releases.
- An invitation belongs to the admin who sent it last. The form for a forgotten password doesn't change that.
- A change of role also applies to a call that's already on its way, if that would give a verdict, show rankings or change an account.

### Scoring
- A suitable ad earns a method ten points in first place, down to one in tenth. Any other ad earns nothing.
- An ad that a method didn't return earns that method nothing, so it counts as eleventh. The gap between an ad's placings is then exactly the points that hang on it.
- However the remaining ads are judged, the final lead is inside the range that the analyst is shown, and both ends of that range can happen.
- A winner is declared when, and only when, no verdicts on the remaining ads could produce a tie or reverse the result.
- If every ad that matters is judged and the scores are level, the contest ends as a tie, with no winner.

### Judging
- Reviewers are offered the unjudged ad whose two placings differ most, and can't judge any other.
- Nobody is asked about an ad that both methods put in the same place, or about a contest that's settled or paused. For a study's search, it's the study that's settled or paused.
- The first saved verdict on an ad applies to both lists. Nobody can change or remove it.
- Each contest is judged afresh. A verdict never carries over to another, even one with the same search.
- A verdict carries the name of the reviewer who gave it.

### Blindness
- Reviewers never see which method returned an ad. Nor do they see placings, scores or winners, which would give that away.
- The app never copies a contest's range, scores or placings to anywhere that a reviewer can see.
- A reviewer never sees a number that marked an ad's place in a numbered ranking. The forms of number are just those that README.md gives, and anything else stays in the title. A study's file has no numbered rankings, since its places have a column. So a new study is refused if, in any search, all ten of one method's titles begin with their own places. Any other leading number there is just text.
- No new contest lets a reviewer tell the methods' ads apart by a part that one ranking has on most lines and the other on none. README.md gives the rule and its limit.
- Nobody judges a contest whose rankings they could have seen. So analysts and admins don't judge, and one who becomes a reviewer only judges contests whose search and ads were all first entered after that. One known ad is enough to keep them from a contest.
- A search is dated from its first contest, even if that has been deleted. So is an ad, under whatever search. The ads in the form's example are never new.
- For that, two searches are the same when they match apart from capitals, spacing, and the invisible characters that are dropped from a ranking. A contest's date never changes once it's saved.

### Contests
- Only an analyst or an admin enters a contest, and only in their own name.
- Each ranking has exactly ten different ads. A short list is refused, since a line lost in pasting would tilt the contest.
- Two lines are the same ad when their title, employer and location match, apart from capitals and spacing.
- A numbered ranking makes exactly the contest that it would make without its numbers. README.md says when a ranking is numbered.
- A contest's search, ads and rankings never change once it's entered.
- A contest that has a verdict is never deleted.

### Studies
- A study has 2 to 100 searches. It's saved whole or not at all, and its searches never change.
- A study is never saved if its file has a row that's longer than its heading, unless nothing in that row is visible.
- Nobody adds, pauses or deletes a single search. Only its author or an admin pauses, resumes or deletes the whole study, and one that has a verdict is never deleted.
- A study's lead is the sum of its searches' leads. It has a winner when, and only when, no verdicts on its remaining ads could tie or reverse that total. Both ends of its range can happen.
- While a study is open, a search offers its own widest unjudged ad whenever that gap is at least half the widest unjudged gap in the whole study, even if the search has its own winner. Otherwise it waits. A settled study offers nothing.
- An ad in two searches is judged separately for each.
- Reviewers see a study's searches like any others, and nothing of the study. They learn nothing from its rankings except which ads are on offer.
- A former analyst is kept from each search as from any contest.

### Mailing a result
- The verdict that settles a contest or a study brings one mail, to whoever entered it and nobody else. Nothing else brings one, and a study's searches bring none of their own.
- A result is mailed only once it's final, and agrees with its page.
- It only goes to someone who is an analyst or an admin, and isn't disabled, when it's sent. Otherwise nobody is told instead, and it isn't kept in case they come back.
- Trouble with mail never delays, refuses or loses a verdict.
- If the relay is down, the mail goes when it's back, however long that takes, and even after a restart.
- Results that are settled or still waiting while no mail is set up are never sent.

## Other rules that a user would notice
- Of two ads with the same gap, the one that's first alphabetically is offered first, so the order says nothing about the methods.
- "Start judging" and "Next search" pick a waiting search at random, so that reviewers spread out.
- A reviewer chooses a verdict and then saves it, since there's no undo. If someone else judges their ad meanwhile, it stays on their screen until they move on. So it does if its study is settled, and they're told only that it was judged, paused or closed.
- Whenever an ad comes up, its whole title is in view without scrolling, at any width. The page goes back to its top, or if the search and note leave no room there, just far enough down. On a small screen the title is smaller, and only the newest toast shows.
- An ad is one line: a title, and optionally an employer, a location and a summary, separated by bars or tabs. The first three have up to 120 characters each, and the summary 1,000.
- A ranking is a spreadsheet's if every line has a tab, and some line has one between two words. Its bars are then just text. In any other ranking, a line is split at its tabs if it has three, or as many as it has bars.
- Soft hyphens, zero-width spaces and direction marks are dropped from a ranking, so it's read as it looks.
- "Start from a copy" numbers every line of a ranking if any of its titles could be taken for a number.
- The form reads the lines that have been typed so far. So it objects to a lone "18 tonne driver" until a line with no number follows.
- An ad that's in both rankings needs its summary in only one. Two different summaries are refused.
- An employer, location or summary with nothing visible in it is exactly as if it were left out, whether it's typed or in a study's file. Joiners within visible text stay.
- Once both rankings have ten ads, the form shows any refusal that comes of comparing them, which is a missing part or two different summaries.
- A search has up to 120 characters, its note for reviewers 500, and a method's name 40.
- On the form, the note's field grows to show the whole note. Elsewhere a line break in the note shows as a space.
- On a phone, the two rankings show each ad's whole title, employer and location.
- The scores count only the ads that were judged, so a winner's margin is a range.
- The tally above the list of contests counts only those that match the search and the filters.
- If the server's clock has been set back, an analyst who is made a reviewer can't judge anything that's entered before it has caught up with the latest contest.
- An analyst sees People without the invitation form or the menus, and with a line that says to ask an admin.
- A reviewer's history lists their latest 200 verdicts.
- A study's searches join the queue, and its download, in alphabetical order, since the file's order might come from the rankings.
- Studies are listed apart. Their searches aren't in Contests or its tally.
- A study's page lists its searches by the middle of their ranges, best for the old method first, and then alphabetically.
- A search is "no longer needed" once its study is settled, or it has no ad left that matters, even while the study is paused.
- "Start from a copy" of a study's search makes a contest outside any study.
- On the report of a study's search, the navigation highlights Studies.
- A tab, a line break or another ASCII control character in a search or a study's name is a space in the mail's subject.
