# Notes

README.md says what contests, studies and the three roles are. Each of a study's searches is a contest, and follows a contest's rules unless one below says otherwise.

## Open questions
There are none.

## Rules that must always hold

### Who may see and do what
- A visitor can only sign in, or use a mailed link to choose a password. People join by invitation, since a stranger's verdict couldn't be taken back.
- A reviewer sees the searches that need a verdict, the one ad on offer for each, and their own verdicts.
- Only an analyst or an admin enters a contest or a study, and only in their own name. They see every one in full, and see who has an account.
- Only its author or an admin pauses, resumes or deletes a contest or a study, and one that has a verdict is never deleted.
- Only an admin invites someone, sends an invitation again, withdraws one, gives a role, or disables or enables an account. Anyone else is refused, nothing changes, and no mail is sent.
- An invitation belongs to the admin who sent it last, and is withdrawn for good when they're disabled or stop being an admin. README.md excepts those with no recorded sender. Anyone can have the forgotten-password form mail an invited address a new link, which replaces the old one but keeps its sender and its expiry.
- A change of role also applies to a call that's already on its way, if that would give a verdict, show rankings or change an account.

### Scoring and judging
- A suitable ad earns a method ten points in first place, down to one in tenth, and any other ad earns nothing. An ad that a method didn't return counts as eleventh, so the gap between its placings is exactly the points that hang on it.
- A study's lead is the sum of its searches' leads.
- However the remaining ads are judged, the final lead of a contest or a study is inside the range that the analyst is shown, and both ends of that range can happen.
- A winner is declared when, and only when, no verdicts on the remaining ads could tie or reverse the result. If every ad that matters is judged and the scores are level, it's a tie.
- Reviewers are offered the unjudged ad with the widest gap, and can't judge any other. Nobody is asked about an ad that both methods put in the same place, or about a contest or a study that's settled or paused.
- In an open study, a search offers its ad whenever that gap is at least half the widest unjudged gap in the whole study, even if the search has its own winner. Otherwise it waits.
- The first saved verdict on an ad applies to both lists, and carries its reviewer's name. Nobody can change or remove it. It never carries over to another contest, even one with the same search or in the same study.

### Blindness
- Reviewers learn nothing from the rankings or the studies except which ads are on offer. They never see a method, a placing, a score, a range or a winner, and the app never copies one to anywhere that they can see.
- A reviewer never sees a number that marked an ad's place in a numbered ranking, which makes exactly the contest that it would make without its numbers. A study is refused if all ten of a ranking's titles begin with their places. README.md gives the forms of number.
- A contest is refused if a reviewer could tell the methods' ads apart by a part that one ranking has on most lines and the other on none. README.md gives the rule and its limit.
- Nobody judges a contest whose rankings they could have seen. So analysts and admins don't judge, and one who becomes a reviewer judges only contests whose search and ads were all first entered after that. A search or an ad counts from its first contest, even a deleted one, and the ads in the form's example are never new.

### Contests and studies
- Each ranking has exactly ten different ads, since a line lost in pasting would tilt the contest. Two lines are the same ad when their title, employer and location match, apart from capitals and spacing.
- A contest's search, ads, rankings and date never change once it's entered.
- A study has 2 to 100 searches, and is saved whole or not at all. Nobody adds, pauses or deletes a single search.
- A study is never saved if its file has a row that's longer than its heading, unless nothing in that row is visible.

### Mailing a result
- The verdict that settles a contest or a study brings one mail, which agrees with its page. Nothing else brings one, and a study's searches bring none of their own.
- It goes only to whoever entered it, and only if they're an analyst or an admin, and aren't disabled, when it's sent. Otherwise nobody is told, and it isn't kept in case they come back.
- Trouble with mail never delays, refuses or loses a verdict. If the relay is down, the mail goes when it's back, however long that takes, and even after a restart.
- Results that are settled or still waiting while no mail is set up are never sent.

## Other rules that a user would notice

### Entering
- A ranking is a spreadsheet's if every line has a tab, and some line has one between two words. Its bars are then just text. In any other ranking, a line is split at its tabs if it has three, or as many as it has bars.
- Soft hyphens, zero-width spaces and direction marks are dropped from a ranking, so it's read as it looks. Joiners within visible text stay.
- A part with nothing visible in it is exactly as if it were left out, whether it's typed or in a study's file.
- In a number that's only taken off a numbered ranking, a space can be any spacing, a tab, or a space and a bar.
- An ad that's in both rankings needs its summary in only one. Two different summaries are refused.
- The refusal for a part that only one ranking has comes after any other. It's shown at the ranking that lacks the part, and names the first of employer, location and summary that's missing.
- The form reads the lines that have been typed so far, so it objects to a lone "18 tonne driver" until a line with no number follows. Once both rankings have ten ads, it shows any refusal that comes of comparing them.
- On the form, the note's field grows to show the whole note. Elsewhere a line break in the note shows as a space.
- "Start from a copy" numbers every line of a ranking if any of its titles could be taken for a number. A copy of a study's search is a contest outside any study.

### A study's file
- The heading is the first row that isn't blank, in any capitals. A later row is skipped if it has nothing in the eight columns, or if it's longer than the heading and nothing in it is visible.
- Cells are cleaned as typed parts are, and tabs and line breaks are spaces. Bars are just text.
- A search takes its first spelling, and its first note that isn't blank.
- Each bad row or search is listed with its first reason, and a row by its number in a spreadsheet. A row's first is that it's too long, even by empty cells. A search's last is that its titles are numbered, which names the old method if both are.
- A broken quote ends the list of problems. The server's own refusal gives the first problem, and how many there are.

### Judging
- Of two ads with the same gap, the one that's first alphabetically is offered first. A study's searches join the queue, and its download, in alphabetical order too. So neither order says anything about the methods.
- "Start judging" and "Next search" pick a waiting search at random, so that reviewers spread out.
- A reviewer chooses a verdict and then saves it, since there's no undo. If someone else judges their ad meanwhile, or its study is settled, it stays on their screen until they move on. They're told only that it was judged, paused or closed.
- Whenever an ad comes up, its whole title is in view without scrolling, at any width. The page goes back to its top, or if the search and note leave no room there, just far enough down. On a small screen the title is smaller, and only the newest toast shows.
- A reviewer's history lists their latest 200 verdicts.
- In keeping a former analyst out, two searches are the same when they match apart from capitals, spacing, and the invisible characters that are dropped from a ranking. Any gap between two words matches any other, but "book keeper" isn't "bookkeeper".
- A former analyst who is kept from a contest for one of its ads is kept from every later contest with that search too.
- If the server's clock has been set back, an analyst who is made a reviewer can't judge anything that's entered before it has caught up with the latest contest.

### Results and people
- On a phone, the two rankings show each ad's whole title, employer and location.
- The tally above the list of contests counts only those that match the search and the filters.
- A study's searches aren't in Contests or its tally, and the navigation highlights Studies on their reports.
- A study's page lists its searches by the middle of their ranges, best for the old method first, and then alphabetically.
- A search is "no longer needed" once its study is settled, or it has no ad left that matters, even while the study is paused.
- In a download, a cell that a spreadsheet would run as a formula begins with an apostrophe.
- A result's mail has the subject "Settled: " and the search or the study's name, with a space for any ASCII control character. It gives the result, the range, how many ads were judged, and a link. A repeat has the same Message-ID.
- An analyst sees People without the invitation form or the menus, and with a line that says to ask an admin.
