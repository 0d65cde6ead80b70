# Which Results Matter Next

A job board that tries a new way of matching ads to searches needs to know whether it beats the old one. This web app compares the two methods' top ten ads for a search, and asks people to judge only the ads that could settle it.

- **Analysts** enter a *contest*, which is one search with both rankings, or a *study*, which is many searches with one result. They watch the possible outcomes narrow, and are mailed the result.
- **Reviewers** see one ad at a time, with no sign of which method returned it, and mark it suitable or unsuitable.
- **Admins** are analysts who also invite people, give out roles and disable accounts.

## How a contest is scored

A suitable ad earns a method ten points in first place, down to one in tenth. An ad that's unsuitable, or that the method didn't return, earns it nothing. The first verdict on an ad is final, and counts for both methods.

An ad's *gap* is how far apart its two places are, where a missing ad counts as eleventh. That's how many points hang on it, so reviewers are always offered the unjudged ad with the widest gap. A method wins as soon as no remaining verdicts could tie or reverse the result. If the scores are level when every ad with a gap has been judged, it's a tie.

A study adds up its searches' margins, and is settled in the same way. A search waits while its widest unjudged gap is less than half the widest in the study.

## Try it

You need Stet, and Node 22.15 or later. Start the server from this folder:

    ADMIN_EMAIL=you@example.com ADMIN_PASSWORD=a-long-password stet run

1. Once it says that it's listening, open http://127.0.0.1:8080, and sign in with that address and password.
2. Choose **New contest**, **Fill in an example** and **Start the contest**. Its report says "No winner yet", and the outcomes run from Old by 29 to New by 29.
3. Analysts can't judge, so go to **People** and invite bo@example.com as a reviewer. The invitation is printed in the terminal.
4. Open its link in a private window, set a password, and sign in as bo@example.com.
5. Choose **Start judging**. The search is for a part-time bookkeeper in Leeds. Give these verdicts, choosing **Save verdict** after each.

| The ad that's offered | Verdict | Possible outcomes afterwards |
|-|-|-|
| Part-time Barista | Unsuitable | Old by 19 to New by 29 |
| Financial Controller | Unsuitable | Old by 19 to New by 21 |
| Finance Officer | Suitable | Old by 12 to New by 21 |
| Xero Bookkeeper | Suitable | Old by 6 to New by 21 |
| Bookkeeper, in London | Unsuitable | Old by 1 to New by 21 |
| Library Assistant | Unsuitable | New by 4 to 21 |

In the first window, open the contest under **Contests**. It says "The new method wins", and "6 of 13 ads judged. No further verdict could change the result." The score is 17 to 4, but the margin is a range, since the other ads were never judged. The mail with this result is printed in the terminal too.

## Entering a contest

Type or paste each method's ten ads, best first and one to a line, as `Title | Employer | Location | Summary`. Only the title is needed, and rows from a spreadsheet work too. A summary has up to 1,000 characters, and each other part 120. The search has up to 120, its note for reviewers 500, and a method's name 40.

Two lines are the same ad if their title, employer and location match, apart from capitals and spacing. Any other difference makes two ads. A contest can't be edited once it starts, so look at the form's preview. You can pause it, copy it, download it, or delete it if it has no verdict.

**Reviewers see each line as you wrote it,** so leave out anything that gives away a method or a place. The app catches just two such things.

**It refuses a part that only one ranking has.** That's an employer, a location or a summary that's on six or more lines of one ranking and none of the other, unless both have the same ten ads. Other differences of style are for you to even out, such as one ranking in capitals, or a part on five lines against none, or on ten against one.

**It takes off the lines' numbers,** and refuses one that isn't its line's place. A number has one or two digits.

| Form | When it's taken off |
|-|-|
| `1. Baker`, `1) Baker`, `1: Baker`, `1 - Baker`, or a number before a tab or a bar | It always is. |
| `1 Baker`, `#1 Baker`, `#1. Baker`, `(1) Baker`, `[1] Baker`, `1- Baker`, `1 – Baker` or `1,Baker` | It is only if every line of that ranking has a number. |

Anything else stays in the title, as in `7.5 tonne driver`, `1:1 tutor` and `1.3D artist`. If a title would be taken for a number, as `1. Offizier` would, or all ten begin with one, number every line, as in `1. 18 tonne driver`.

## Entering a study

Under **Studies**, choose **New study**, name it, and choose a file. [examples/study.csv](examples/study.csv) is one that's accepted, with 2 searches and 22 ads.

- The file is UTF-8 CSV with commas, of up to 1,000,000 bytes. It has 2 to 100 searches, and the study's name has up to 120 characters.
- Its first row names the columns Search, Method, Place and Title, and optionally Employer, Location, Summary and Note, once each and in any order. Other columns are ignored, and the form names those that have a heading.
- Each other row is one ad, and they can come in any order. Method is old or new, and each search needs every Place from 1 to 10 once for each method.
- Searches match apart from capitals and spacing, and each has to pass the rules for a contest.
- Numbers aren't taken off titles here. A search is refused if all ten of one method's titles begin with their places, but reviewers see any other number.
- **Put quotes round any cell that has a comma.** A row that's longer than the heading is refused, but a stray comma goes unnoticed in a short row, or if it only pushes text under a blank heading.

Any problem refuses the whole study, and the form lists the bad rows, or else the bad searches.

## People and mail

Nobody can join without an invitation, which lasts a week. Admins can demote or disable each other, and that withdraws the open invitations that the admin was the last to send. People who have already joined stay, and so does an invitation from before the app recorded senders, until it's sent again. So look through **People** when you remove an admin.

An analyst who is made a reviewer is kept from any contest whose search, or any one of whose ads, had been entered by then. The app can't recognise what they saw if the search and every ad have been reworded, or if it was never entered here. Nor can it stop an admin from inviting a second address of their own as a reviewer.

When a verdict settles a contest or a study, whoever entered it is mailed the result, if they're still an analyst or an admin and aren't disabled. The mail waits while the relay is down or a mail setting is wrong, and is tried again at least every ten minutes. **While SMTP isn't set, results are dropped,** including any that were waiting. A mail may come twice if the server stops just as it's sent.

## What's proved and what's only tested

`stet prove` shows that these hold for every input:

- **Scoring.** The scores follow the rule above. The final margin of a contest or a study is inside its range of outcomes, and both ends of that range can happen. A winner is declared exactly when no remaining verdicts could tie or reverse the result, and a tie only when none could break it.
- **Judging.** The ad on offer is the unjudged one with the widest gap, and a reviewer's queue has just the searches that offer one and that they may judge. A verdict is accepted exactly when it's for that ad, from such a reviewer. It's never changed or removed, and nor is its contest deleted.
- **Blindness.** A reviewer's queue, question, history and reply to a verdict give away nothing of the rankings or the studies except which ads are on offer. Only the analysts' queries get the rankings whole, and nothing that saves can read those queries.
- **Former analysts.** An analyst's demotion to reviewer is always recorded. They then never judge a contest whose search or any of whose ads had been entered by that time, even in a contest that has been deleted.
- **Entering.** Once the lines have been read, a contest saves each of their ads once, in its typed places, and keeps the rule on parts that only one ranking has. A study is saved whole, exactly when its file passes the checks, with just the searches that were read from it. Neither is ever edited.
- **Reports.** The current range of each contest and study, and a report's placings and verdicts, agree with what's saved. Someone who has been made a reviewer gets none of them, even by a call that they had already begun.
- **Access.** Only an analyst or an admin enters a contest or a study, and only its author or an admin pauses or deletes it. Only an admin invites someone or changes their role or access, and the call to join is always refused. Disabling or demoting an admin withdraws the open invitations that are recorded as theirs.
- **Mail.** A verdict asks for a mail exactly when it settles its contest or its whole study. The mail is written from the saved range, and is addressed only to an author who still has access.

These are checked each time that the code runs, and aren't proved: a result is settled before it's mailed, saved placings fill each place once, a study's searches all belong to it, and only an admin sets someone else's name.

These are only tested:

- Tests cover reading a typed line or a file's row, which includes its numbers, spacing and invisible characters, and gathering rows into searches. So it's only tested that the saved rankings are the ones that you gave, that good ones are accepted, and that searches match whatever their spelling.
- They cover the screens, which work out the winner from the figures that they're sent. They also cover the downloads, and the rest of each reply, such as names, notes and the order of lists.
- They show that no other route tells a reviewer anything, by playing scenes twice with different rankings and comparing every reply.
- They show that a result's mail arrives through outages and crashes, and that a withdrawn link stops working.
- They cover reviewers who act at once, lost replies, restarts, and data that older builds saved. Random histories and the largest inputs are compared with plain models.

The proofs have limits:

- They take Stet's word for its store, for who is signed in, and for how capitals are compared. They say nothing of a call that panics, which saves nothing.
- They don't cover what an ad's own text gives away, or how long a reply takes. Reviewers can tell that earlier ads had gaps at least as wide and that a search has stopped asking, and may guess which searches make a study.
- Disabling an account doesn't stop a read that has already begun.
- They don't cover what older builds saved. A contest keeps the date that it was given then, which may have overlooked its ads, or the same search with other spacing. So a former analyst may be offered one of those, and the ads of one that was deleted then may count as new.

## Putting it online

For a hosting service, run `stet release --verify --target x86_64-linux-gnu` and then `stet deploy docker`, which adds a Dockerfile and out/backup. Ship everything in out/, and give it these settings. `stet doc DEPLOY BACKUPS` has the rest.

- HOST=0.0.0.0 serves other machines, and PORT is 8080 by default. HOSTS lists the names that people call it by, separated by commas. The server refuses any other, apart from an address or a local name such as localhost.
- STET_BEHIND_PROXY=https says that a proxy in front of it handles TLS. With no proxy, set it to `none`, and passwords and cookies then travel unencrypted.
- DATA is the folder that it saves in, which has to be on a disk that lasts. After the first start, set DATA_THERE=1, so that it won't start empty if that disk is missing. Back it up with `out/backup --from FOLDER --to NEW_FOLDER`, and never with cp. Do that before an upgrade, since an older build may not open a newer one's data.
- ADMIN_EMAIL and ADMIN_PASSWORD add an admin, and without them a new server has no accounts. Use an address that's yours, since its mail can reset the password. If no admin can sign in, a new address adds another.
- SMTP is the mail relay's HOST:PORT, and SMTP_LOGIN is user:password@HOST if it needs a login. MAIL_FROM is the sender's address, and SITE_URL is where a mail's links lead. Without these, nobody can be invited or reset a password.

## Working on it

`stet run --watch` follows your edits, but serves the page at port 8081, so open mailed links at that port. `stet test --scripts` runs the tests, some of which need Chromium and Python 3. NOTES.md has the rules in full, and AGENTS.md says where things are and what to keep true.

The page uses Stet's look, data tables, dialogs, menus, toasts, tooltips, shortcuts, icons, and the file button and drop zone of uploads. It leaves out these parts:

- The queue of uploads isn't needed, since a study's one file is checked first, and then sent with its form.
- extra/sortable would let an analyst rearrange a ranking, whose order has to come from the method.
- extra/diff_view compares lines of text, and has no place for points or verdicts.
- extra/data_table isn't used for a contest's own verdicts, which are a drawing that only makes sense in one order.
