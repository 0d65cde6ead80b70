# Which Results Matter Next

A web app, written in Stet, that compares two rankings of job ads and asks reviewers only about the ads that could settle the contest.

- **Analysts** type or paste a search with each method's top ten. They watch the range of possible outcomes narrow until there's a winner or a tie, and can pause, copy or download a contest. To compare two methods over many searches at once, they enter a **study** from a CSV file. They're mailed each result when it's settled.
- **Reviewers** get one ad at a time, with no sign of where it came from, and mark it suitable or unsuitable.
- **Admins** are analysts who also invite people, give out roles, and disable or enable accounts. They can demote or disable each other. They're trusted not to invite themselves at a second address, which would let them judge their own contests.

NOTES.md has the rules.

## Starting it

    ADMIN_EMAIL=you@example.com ADMIN_PASSWORD=a-long-password stet run --watch

Sign in at http://127.0.0.1:8081, choose **New contest**, and then **Fill in an example**. Invite a reviewer under **People**. Their link is printed in the terminal, so open it in a private window to judge as them. With no settings the server starts too, but has no accounts.

`stet test --scripts` runs the tests, and `stet prove` the proofs. They need Node 22.15 or later. The tests of layout need Chromium, and one script needs Python 3.

## When an admin leaves

When an admin is disabled or given another role, every unaccepted invitation that they were the last to send is withdrawn. Those people can be invited afresh. **People who have already joined stay, and so do invitations from before this release,** which have no recorded sender until they're sent again. So look through **People** when you remove an admin.

## Numbered rankings

A ranking is numbered when every line that isn't blank begins with a number. Each line then loses that one number, and a number that isn't its line's place is refused. Each of the two rankings is read by itself.

A number is one or two digits, in one of these forms:

| Forms | Taken off |
|-|-|
| `1 Baker`, `#1 Baker`, `#1. Baker`, `(1) Baker`, `[1] Baker`, `1- Baker`, `1 – Baker` and `1,Baker`. A space can be any spacing, a tab, or a space and a bar | Only in a numbered ranking |
| `1. Baker`, `1) Baker`, `1: Baker`, `1 - Baker`, and a number before a tab or a bar | In any ranking, and refused there too if it isn't the line's place |

Anything else stays in the title, where reviewers see it, so look at the form's preview. That includes a full stop or a colon with a digit straight after it, as in `7.5 tonne driver`, `1:1 tutor` and `1.3D artist`. And if just one line has no number, the other lines keep any that are in the first row.

**To enter a title that would be taken for a number, number every line,** as in `1. 18 tonne driver`. That's needed if all ten titles begin with a number, or if any begins with one from the second row, as `1. Offizier` does.

## Giving both rankings the same parts

If one ranking gives an employer, a location or a summary on six or more of its lines, and the other gives that part on none, the contest is refused. Reviewers could otherwise tell the methods' ads apart, or be asked about one ad twice. The refusal is at the ranking that lacks the part, names the first such part in that order, and comes after any other refusal. Two rankings of the same ten ads are exempt, since a shared ad needs its summary only once. Contests that are already saved stay as they are.

**Other differences of style are accepted, and are for the analyst to even out.** That includes one ranking in capitals, and a part that's on five lines against none, or on ten against one.

## A study's file

Under **Studies**, choose **New study**. The file is UTF-8 CSV with commas, of up to 1,000,000 bytes, and has 2 to 100 searches.

    Search,Method,Place,Title,Employer
    night nurse,old,1,Staff Nurse,City Hospital
    night nurse,new,1,Care Assistant,Elm Lodge

- The first row that isn't blank names the columns, in any order and capitals: Search, Method, Place, Title, and optionally Employer, Location, Summary and Note. None of those may come twice. Other columns are ignored, and when the form accepts a file, it names those that have a heading. Cells under a blank heading are ignored too.
- A row with more cells than the heading row is refused, even if the extra ones are empty, and that comes before its other reasons. It's only skipped if nothing in it is visible. Any other row is skipped if it has nothing in those eight columns.
- **A stray comma in a short row goes unnoticed,** as it does if it only pushes text under a blank heading. So put quotes round any cell that has a comma.
- Each other row is one ad, and they can come in any order. Method is old or new, and Place is 1 to 10.
- Searches match apart from capitals and spacing. Each takes its first spelling, and its first note that isn't blank.
- Cells are cleaned as typed parts are, and tabs and line breaks are spaces. Bars are just text.
- Each search needs every place once for each method, and has to pass the other rules for a contest, including the one above.
- A search is refused if all ten of one method's titles begin with their own places, in any of the forms under "Numbered rankings". That comes after its other reasons, and names the old method if both have it. **Any other leading number is just text, which reviewers see,** even if nine of the ten titles begin with their places. Studies that are already saved stay as they are.

Any problem refuses the whole study. The form lists the bad rows by their numbers in a spreadsheet, or else the bad searches, each with its first reason. A broken quote ends that list, since the rows after it can't be told apart. The server's own refusal gives the first problem, and how many there are.

## The mail with a result

When a verdict settles a contest or a study, whoever entered it gets one mail. Its subject is "Settled: " and the search or the study's name, and it reads:

    The old method wins
    Possible outcomes: Old by 1 to 19
    2 of 12 ads judged. No further verdict could change the result.

    https://app.example/contests/…

- There's none for a study's searches, for a tie that needed no verdict, or for anything that was settled before there were these mails.
- There's none for an author who is a reviewer, or is disabled, when it would be sent, and nobody is told instead.
- If the relay is down or refuses it, it's tried again at least every ten minutes until it goes, even after a restart. It also waits while SMTP is set and a mail setting is wrong. While SMTP isn't set, results are dropped, including any that were waiting, and aren't sent later.
- If the server stops just as the relay takes a mail, that may be sent twice. Both have the same Message-ID, so many mailboxes show one.

## What's proved

The *lead* is the new method's score minus the old one's, and the *range* runs from the lowest lead that's still possible to the highest. An ad's *gap* is how far apart its two placings are. The ad *on offer* is the one that reviewers are being asked about. A *change* is a call that saves something.

About the scoring, for any placings and verdicts (share/scoring.stet and src/scoring_proofs.stet):
- A method's score is the points of its suitable ads, from ten in first place to one in tenth.
- However the remaining ads are judged, the final lead is inside the range, and both of its ends can happen.
- A method is the winner exactly when no remaining verdicts could tie or reverse the result. A tie is only declared when no verdict could break it, and is declared once every ad that matters is judged and the scores are level.
- Swapping the two methods never changes which ad is picked.

About a study's scoring, for up to 100 searches (the same files):
- However the remaining ads are judged, the sum of the searches' final leads is inside the study's range, and both of its ends can happen.
- A method wins the study exactly when no remaining verdicts could tie or reverse that sum. A tie is only declared when no verdict could break it.
- While a study is open, at least one of its searches has an ad to ask about, so they can't all wait.
- Swapping the two methods throughout never changes which ads are picked.

About entering a contest (src/contests.stet, share/lineup.stet and share/ads.stet):
- Its saved ads are those of the two typed rankings, each once, in alphabetical order. Two lines make one ad exactly when they're read as the same title, employer and location, apart from capitals.
- Each ranking has ten different ads. An ad's saved place under a method is its line in that method's ranking, not counting blank lines, or none if it isn't there.
- If one ranking gives an employer, a location or a summary on six or more lines and the other on none, the contest is only saved if every ad is in both.
- How each line is read is only tested. That covers taking off its number, cleaning it, and finding its title, employer, location and summary. It's also only tested that good rankings are accepted, and what a refusal says.

About entering a study (src/studies.stet and share/study_file.stet):
- It's saved exactly when its file passes the checks. It has just the 2 to 100 searches that were read from the file, with their notes, ads and placings.
- Once a search's rows have been read, each row's ad is put in that row's place, and each method needs ten different ads, one for each place. The two rankings are then joined as a contest's are, with the same rule on employers, locations and summaries.
- A search is refused if all ten of one method's titles are read as beginning with their places. Recognising those numbers is only tested.
- **That the saved rankings are the ones in the file is only tested,** since reading each row's search, method, place and ad isn't proved, and nor is gathering the rows into searches. It's also only tested that a good file is accepted, which problems are listed, and that the two methods' names are saved the right way round.

About judging (src/state.stet and src/judging.stet):
- A contest outside a study has an ad on offer exactly when it's neither settled nor paused. A study's search has one exactly when the study is neither, and the search has an unjudged gap that's at least half the widest in the study.
- That ad is the unjudged one with the widest gap, or the first of them if several are equal. It's the ad that a reviewer is sent. That it comes with the right search and note is only tested.
- A reviewer's queue has just the contests that have an ad on offer, and that they may judge.
- A verdict is accepted exactly when it's for the ad on offer, from a reviewer who may judge that contest. It's saved as it was given, and no other verdict, contest or study changes.

About what analysts are sent (src/reports.stet, src/contests.stet and src/studies.stet):
- The list of contests has just those that are outside a study, and the list of studies has every study. Each has the range that its saved placings and verdicts give.
- A study's page has that range, both total scores, and each of its searches with its own range. A search is marked "with reviewers" exactly when it has an ad on offer. The other statuses are only tested.
- A report has exactly the saved placings and verdicts, with the range before any verdict and the range after each.
- Someone who has been made a reviewer gets no report, no study's page and no range, even by a call that they began as an analyst. Disabling an account doesn't stop a read that has already begun.
- The page works out the winner from these figures. That it uses the proved scoring to do so is only tested.

About mailing a result (src/judging.stet, src/access.stet and src/result_mail.stet):
- A verdict asks for a mail exactly when it settles its contest, or for a study's search, the whole study. Nothing else asks for one. No verdict is accepted after that, so the result is final.
- Whether a verdict is accepted doesn't depend on mail, and saving it never waits for the relay.
- The mail is written from the same range and counts of ads as the page. That the range is settled is checked each time, before it's sent.
- It's addressed only to whoever entered the contest or study, and only if they're still an analyst or an admin, and aren't disabled.
- That just one mail is then sent, and that it arrives through outages, crashes and restarts, is only tested. So are its words, subject and link, and that it's stopped if its author is demoted while the relay is taking it.

About blindness (src/blindness_proofs.stet):
- **A reviewer's queue, question, history and reply to a verdict give away nothing of the saved rankings or studies, except which ads are on offer.** With any other placings, methods' names or studies, those replies and their refusals would be the same, so long as the same ads were on offer.
- Reviewers can still tell that an earlier ad's gap was at least as wide, that a contest has stopped asking, and an ad's alphabetical position in its contest. They may guess that searches belong to one study, since those are added together, and start and stop asking together. A search that joins the queue late had narrower gaps.
- **An ad's own text can still give away its method or its place,** as a number that's left in its title does. The proof doesn't cover that, or how long a reply takes.
- That no other route tells a reviewer anything is only tested.

About every change to the saved data (src/state_rules.stet, where each rule is checked at run time too):
- A saved verdict is never changed or removed, and nor is its contest deleted.
- A verdict is a reviewer's own, is for the ad that was on offer, and is numbered in turn. A paused contest or study takes none. Someone who is made an analyst while theirs is on its way is refused.
- Someone who is recorded as a former analyst never judges a contest whose search, or any of whose ads, had been entered by the time that they lost the role. That holds even if the earlier contest has been deleted, and the record is never removed or backdated. That searches match whatever their capitals, spacing and invisible characters is only tested.
- Only an analyst or an admin enters a contest, its ads and rankings are never edited, and only its author or an admin pauses or deletes it. The same goes for a study.
- A study is saved with all of its searches in one change, and deleted with all of them. No search joins or leaves it, or is paused by itself.

About accounts (src/people.stet, src/access.stet and src/main.stet):
- An analyst or an admin who is made a reviewer is recorded as a former analyst in the same change. Everything that's been entered until then counts as seen by them, even if the clock has been set back.
- Only an admin can invite someone, withdraw an invitation, give a role, or disable or enable an account.
- Each invitation is recorded as its sender's. The change that disables or demotes someone withdraws every unaccepted invitation that's recorded as theirs. That a withdrawn link stops working, and that other invitations stay, is only tested.
- Joining without an invitation is always refused, though nothing stops a later route from signing people up.

About who can read the rankings, including in code that's added later (src/main.stet and package.stet):
- Only the two lists, a study's page, a report and the download that's made from reports get the rankings whole. The mail gets just a result.
- **No change can read any of those,** so none can copy a range, a score or a placing from them to where a reviewer would see it.
- A change can still ask which ads are on offer, and entering a contest or a study has the rankings that were given. That those leave no trace for a reviewer is only tested.

### Where all the proofs stop

- They take Stet's word for its store, for who is signed in, and for how capitals are compared.
- They stop at what the server sends. The screens and the downloads are only tested.
- They say nothing of a call that panics, which saves nothing and gets a 500.
- They're about what this release saves, and not what an earlier one did. The earliest releases didn't record when each ad was first entered. So a former analyst is kept from a contest of that time only if they could have seen its search, and the ads of one that was deleted then count as new. Contests and studies from before this release also keep their dates, for which a search with other spacing counted as new.

## What's only checked at run time

- Only an admin sets someone else's name.
- Each search that a study lists is there, is marked as that study's, and has its author, which is checked when the study is shown or deleted.
- Saved placings fill each of a method's ten places once, which is checked whenever they're made or loaded.

## What's only tested

- Reading a typed line, including its spacing, its invisible characters, its number, and whether it's a spreadsheet's row.
- That a part with nothing visible in it is left out, and that a study's row is refused if it's longer than its heading.
- That each ad's title is in view when it comes up, on five sizes of screen in Chromium.
- That the example's ads are never new to a former analyst, and that a start dates the ads and deleted searches that an earlier release saved.
- Blindness on every route. Three tests play a contest twice, and compare every reply that a reviewer gets. One swaps the methods, one changes every gap and turns a tie into a win, and one changes the range before an analyst enters, deletes and pauses contests. A fourth does so for a study, with its methods swapped, another name and its searches in another order.
- That reviewers and visitors are refused the analysts' queries, that a refused invitation sends no mail, that an admin who has just been demoted or disabled can't finish changing an account, and that a history is the reviewer's own.
- The order of lists, and the rest of each reply, such as people's names.
- Reviewers who act at once, lost replies, crashes and restarts.
- Histories of role changes, deletes, pauses, verdicts and the mails that they bring, in contests and studies, against a plain model (src/model.tests).
- Histories of invitations, new links, demotions and restarts, against another (src/invitations.tests).
- Whole contests and studies on the built server, with the largest files and a real mail relay, against a third (test/full_size.py).

The app can't stop an analyst from naming a method in an ad's text, or an admin from inviting a second address of their own as a reviewer. Nor does it recognise what a former analyst saw if the search and every ad have been reworded, or if it was never entered here.

## Finding your way

share/ has the scoring, the words for a result, and the reading of rankings and of studies' files, which both sides use. src/ is the server: begin with state.stet for the data, and access.stet for who may do what. site/src/ is the page, and its screens' tests are in src/.

The page uses Stet's look, data tables, dialogs, menus, toasts, tooltips, shortcuts, icons, and the file button and drop zone of uploads. It leaves out:
- the queue of uploads, since a study's one file is checked first, and then sent with its form.
- extra/sortable, since a ranking's order comes from the method, and isn't the analyst's to rearrange.
- extra/diff_view, which compares lines of text, and has no place for points or verdicts.
- extra/data_table for a contest's own verdicts, which are a drawing that only makes sense in one order.

## Putting it online
For a hosting service, run `stet release --verify --target x86_64-linux-gnu` and then `stet deploy docker`, which adds a Dockerfile and out/backup. Ship everything in out/, and give it these settings. `stet doc DEPLOY BACKUPS` has the rest.
- HOST=0.0.0.0 serves other machines, and PORT is 8080 by default. HOSTS lists the names that people call it by, separated by commas, such as notes.example.com or a router's nas.lan or nas.fritz.box. The server refuses any other, apart from an address or a local name such as localhost.
- STET_BEHIND_PROXY=https says that a proxy in front of it handles TLS. With no proxy, as on a local network, set it to `none`. Passwords and cookies then travel unencrypted.
- DATA is the folder that it saves in, which has to be on a disk that lasts. After the first start, set DATA_THERE=1, so that it won't start empty if that disk is missing. Back it up with `out/backup --from FOLDER --to NEW_FOLDER`, and never with cp. An earlier release can't open this one's data, so going back takes a backup.
- ADMIN_EMAIL and ADMIN_PASSWORD add an admin. Use an address that's yours, since its mail can reset the password. If no admin can sign in, a new address adds another.
- SMTP is the mail relay's HOST:PORT, and SMTP_LOGIN is user:password@HOST if it needs a login. MAIL_FROM is the sender's address, and SITE_URL is where a mail's links lead. Invitations, forgotten passwords and results all use these.
