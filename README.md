# Which Results Matter Next

A web app, written in Stet, that compares two rankings of job ads and asks reviewers only about the ads that could settle the contest.

- **Analysts** type or paste a search with each method's top ten. They watch the range of possible outcomes narrow until there's a winner or a tie, and can pause, copy or download a contest.
- **Reviewers** get one ad at a time, with no sign of where it came from, and mark it suitable or unsuitable.
- **Admins** are analysts who also give out roles. They can demote or disable each other.

NOTES.md has the rules.

## Starting it

    ADMIN_EMAIL=you@example.com ADMIN_PASSWORD=a-long-password stet run --watch

Sign in at http://127.0.0.1:8081, choose **New contest**, and then **Fill in an example**. Invite a reviewer under **People**. Their link is printed in the terminal, so open it in a private window to judge as them. With no settings the server starts too, but has no accounts.

`stet test --scripts` runs the tests, and `stet prove` the proofs. They need Node 22.15 or later. The tests of layout need Chromium, and one script needs Python 3.

## Numbered rankings

A ranking is numbered when every line that isn't blank begins with a number. Each line then loses that one number, and a number that isn't its line's place is refused. Each of the two rankings is read by itself.

A number is one or two digits, in one of these forms:

| Forms | Taken off |
|-|-|
| `1 Baker`, `#1 Baker`, `#1. Baker`, `(1) Baker`, `[1] Baker`, `1- Baker`, `1 – Baker` and `1,Baker`. A space can be any spacing, a tab, or a space and a bar | Only in a numbered ranking |
| `1. Baker`, `1) Baker`, `1: Baker`, `1 - Baker`, and a number before a tab or a bar | In any ranking, and refused there too if it isn't the line's place |

Anything else stays in the title, where reviewers see it, so look at the form's preview. That includes a full stop or a colon with a digit straight after it, as in `7.5 tonne driver`, `1:1 tutor` and `1.3D artist`. And if just one line has no number, the other lines keep any that are in the first row.

**To enter a title that would be taken for a number, number every line,** as in `1. 18 tonne driver`. That's needed if all ten titles begin with a number, or if any begins with one from the second row, as `1. Offizier` does.

## What's proved

About the scoring, for any placings and verdicts (share/scoring.stet and src/scoring_proofs.stet):
- However the remaining ads are judged, the final lead is inside the range, and both of its ends can happen.
- A method is the winner exactly when no remaining verdicts could tie or reverse the result. A tie is only declared when no verdict could break it.
- Until a contest is settled, the ad that's picked is an unjudged one whose placings differ most. After that, none is.
- Swapping the two methods never changes which ad is picked.

About every change to the saved data (src/state_rules.stet):
- A saved verdict is never changed or removed, and nor is its contest deleted.
- A verdict is a reviewer's own, and is for the ad that was on offer. That a paused contest offers none is only tested.
- Someone who is recorded as a former analyst doesn't judge a search from their time as one. Recording that, and dating each search, are only tested.
- Only an analyst or an admin enters a contest, its ads and rankings are never edited, and only its author or an admin pauses or deletes it.

Those say what can't be saved. That a proper call does get saved is only tested.

## What's only tested

- **That reviewers never see which method returned an ad.** The compiler lets just two functions read the rankings. A test plays a contest with the methods each way round, and compares every reply that a reviewer can get.
- Reading typed rankings, taking off their numbers, and matching the ads that are in both.
- Who may see what, and what the screens show.
- Reviewers who act at once, lost replies, crashes and restarts.
- Whole contests on the built server, against a plain model (test/full_size.py).

The app can't stop an analyst from naming a method in an ad's text, or from inviting a second address of their own as a reviewer.

## Finding your way

share/ has the scoring and the reading of rankings, which both sides use. src/ is the server: begin with state.stet for the data, and access.stet for who may do what. site/src/ is the page, and its screens' tests are in src/.

The page uses Stet's look, data tables, dialogs, menus, toasts, tooltips, shortcuts and icons. It leaves out:
- extra/sortable, since a ranking's order comes from the method, and isn't the analyst's to rearrange.
- extra/diff_view, which compares lines of text, and has no place for points or verdicts.
- extra/data_table for a contest's own verdicts, which are a drawing that only makes sense in one order.

## Putting it online
For a hosting service, run `stet release --verify --target x86_64-linux-gnu` and then `stet deploy docker`, which adds a Dockerfile and out/backup. Ship everything in out/, and give it these settings. `stet doc DEPLOY BACKUPS` has the rest.
- HOST=0.0.0.0 serves other machines, and PORT is 8080 by default. HOSTS lists the names that people call it by, separated by commas, such as notes.example.com or a router's nas.lan or nas.fritz.box. The server refuses any other, apart from an address or a local name such as localhost.
- STET_BEHIND_PROXY=https says that a proxy in front of it handles TLS. With no proxy, as on a local network, set it to `none`. Passwords and cookies then travel unencrypted.
- DATA is the folder that it saves in, which has to be on a disk that lasts. After the first start, set DATA_THERE=1, so that it won't start empty if that disk is missing. Back it up with `out/backup --from FOLDER --to NEW_FOLDER`, and never with cp.
- ADMIN_EMAIL and ADMIN_PASSWORD add an admin. Use an address that's yours, since its mail can reset the password. If no admin can sign in, a new address adds another.
- SMTP is the mail relay's HOST:PORT, and SMTP_LOGIN is user:password@HOST if it needs a login. MAIL_FROM is the sender's address, and SITE_URL is where a mail's links lead.
