# Questions for the Candidates

This web app helps an association's members choose their board. The election secretary writes some statements, and each candidate says how far they agree with each, and why. Those replies are sealed until the secretary publishes them. Each member then answers the same statements in private, and sees which candidates come closest, and where they disagree most with each.

An election can fill several offices, each with its own candidates and its own list of matches. The app is in Portuguese and English. NOTES.md says who may do what, and gives the rest of its rules.

## Try a whole election
This starts an empty server with one admin, who can do all that a secretary can. It prints its mail in the terminal, and saves in tmp/example, which you can delete to start again.

    ADMIN_EMAIL=admin@example.com ADMIN_PASSWORD=a-password DATA=tmp/example stet run

Once it prints `ready 8080`, open http://127.0.0.1:8080/?lang=en. You'll play four people, so after each one's turn, sign out from the menu at the top right. Give everyone the password `a-password`.

| Statement | Ana replies | Bia replies | Mel answers |
|-|-|-|-|
| Dues should rise. | Agree | Disagree | Agree, and it matters double |
| The conference should travel. | Strongly disagree | Nothing | Neutral |
| Minutes should be public. | Agree | Strongly agree | Strongly agree |

1. Press "Create an account", and join as Ana, with ana@example.com. The code that it asks for is in the terminal. Do the same for Bia, with bia@example.com.
2. Sign in as admin@example.com. Press "New election", give it the title Board 2027, and press "Create draft". Add the three statements above. Under "Add a candidate", type Ana and press Enter, and then add Bia. Press "Open to candidates", and then "Open".
3. Sign in as Ana, and press "Write your replies". For each statement, choose her position, type any explanation, and press "Save reply". Do the same as Bia, who leaves the second one blank.
4. Sign in as the admin again. Press "Go to the desk", "Publish the replies" and "Publish".
5. Create an account for Mel, with mel@example.com, and press "Start answering". Give her answers, and tick "This matters double to me" on the first. Then press "See your matches".

Mel sees these matches.

| Place | Candidate | Distance | Closeness | Biggest disagreement |
|-|-|-|-|-|
| 1 | Ana | 3 of 16 points apart | 81% | The conference should travel. |
| 2 | Bia | 8 of 16 points apart | 50% | Dues should rise. |

Each step on the scale is a point, a skip is 4, and a double statement counts twice. So Ana is 0 + 2 + 1 points away, and Bia is 4 + 4 + 0.

For a real election, the admin can invite a secretary under People. Anyone who confirms an email address can join as a member, and so read what's published, unless you make it invitation only in share/joining.stet.

## Known limits
- Nothing is encrypted, so a candidate shouldn't host the app. Whoever can read its files or backups can read sealed replies and members' answers, even erased ones until the log is compacted. Its log shows who has been answering, and how often they've changed a double mark.
- The app can't know who has two accounts, or what a former secretary remembers of a draft, so the association has to see to those.
- In older data, a candidate who is still an admin can disable the other staff, and give out roles. The desk marks them, so have another admin make them a member.
- A candidate who is removed and added again isn't told that their replies are gone.
- A candidate whose invitation has expired is mailed a questionnaire that they can't open, until they're invited again.
- Inviting someone again gives them the role in the form, which starts at Member.
- Opening an election warns of a statement or an office that's unsaved in this browser, but not of one in any other.
- "Start answering" under an office may open another office's statement.
- A long name with no spaces widens a phone's page.
- No native speaker has reviewed the Portuguese.

## What's proved
`stet prove` shows that these hold for every input. They're about what the server saves and sends, apart from the last.

- **What's final stays final,** whatever code is added later. An election only moves forward, and a published one is never deleted. Opening fixes its statements and offices, and publishing fixes its candidates and their replies (src/state.stet).
- **Only the right person changes something.** An election is changed only by a secretary or an admin who isn't standing in it, and neither is ever added as a candidate. Only a candidate writes their replies, though removing them or deleting the election erases those. Only a member changes their answers, and only a published election is answered (src/state.stet).
- **A valid reply or answer is saved as it was sent,** and changes no other. A candidate can only reply to what they're asked, which is the statements for everyone and those for their office (src/replies.stet and src/answers.stet).
- **The secretary's steps change only what they're about.** That covers opening, publishing, deleting and editing the details, and adding, moving and removing a candidate (src/desk.stet and src/candidates.stet).
- **A candidate gains no power before publication.** The one function that gives roles gives them none, and one who already holds a role gets no permission over a rival's account (src/access.stet).
- **The matches are right.** Once a member has answered something that an office is asked, its list has each of its candidates once, in the order that NOTES.md gives. Each distance, place and biggest disagreement comes from that member's answers and those candidates' replies, and every published reply is under its own author (src/matches.stet).
- **The matches are fair.** Skipping never improves a candidate's match or place (src/dodging.stet). The tie-break never puts a farther candidate ahead (src/closest_first.stet). Other offices make no difference to an office's list (src/apart.stet).
- **Secrets don't show,** even in a refusal. Nothing that a member can read depends on another member's answers, on what someone else wrote before publication, or on a reply that someone else set aside when they changed office. To a member, reading a draft is like reading no election. Of what candidates and members write, the desk shows only how many replies each candidate has. Saving a reply or an answer tells nothing of anyone else's (src/secrecy.stet).
- **The page's functions work out the right percentage,** and find the right people for "Add a candidate". Among the accounts that the page has been sent, a whole address finds nobody but its owner (share/closeness.stet and site/src/candidate_search.stet).

The proofs trust Stet's store, its sign-in and its order of names. They say nothing about timing, a call that panics, or rows that were restored or that another release saved.

The server checks some other rules on every change, without a proof: the limits on texts and seats, that an open election's statements, offices and candidates fit together, that only a secretary sets someone else's name, and that no candidate is given a role before publication.

## What's only tested
`stet test` tries these on examples. It needs Node 22.15 or later, and Chromium.

- Everything else that the page shows or does is only tested, including unsent typing and the translations. So are the mail, older data, and what happens after a race, a lost reply or a power cut.
- It's only tested that the secretary's steps are accepted when they should be, and that starting an election and editing its statements and offices save what was sent. The same goes for what the overview and the desk list, for a candidate's reading what they've set aside, and for asking permission over the right account.
- It's only tested that no secret or email address leaks through the secretary's steps, the list of people or the routes about accounts (src/access.tests). Those tests leave out Stet's own routes. Nor is it proved that trying to reply to a draft, or to answer one, gives nothing away.
- The whole server is compared with a plain model on generated elections (src/model.tests), and the example above is a test too (src/readme.tests).

## Where things are
The server is in src/, the page is in site/, and share/ has what they both use, such as the scale and the arithmetic. Start at src/state.stet for the data and its rules, src/access.stet for who may see what, and site/src/app.stet for the screens. AGENTS.md has a map of the proofs and the tests. While you edit, `stet run --watch` serves the page at http://127.0.0.1:8081.

The page uses Stet's look, data table, sortable list, combobox, dialogs, menus, toasts and shortcuts. It leaves out the tabs widget, since each of an election's sections has an address and so is a link, and the offices' lists are all on one page, with links that stay in view on a phone. It leaves out MultiSelect too, since removing a candidate deletes their replies and has to be confirmed, and each has a progress bar that wouldn't fit in a chip. A statement's offices are checkboxes, since there are only a few, and they're best seen all at once.

## Putting it online
For a hosting service, run `stet release --verify --target x86_64-linux-gnu` and then `stet deploy docker`, which adds a Dockerfile and out/backup. Ship everything in out/, and give it these settings. `stet doc DEPLOY BACKUPS` has the rest. A release from before offices won't start on data that has any, so back up before you upgrade.
- HOST=0.0.0.0 serves other machines, and PORT is 8080 by default. HOSTS lists the names that people call it by, separated by commas, such as notes.example.com or a router's nas.lan or nas.fritz.box. The server refuses any other, apart from an address or a local name such as localhost.
- STET_BEHIND_PROXY=https says that a proxy in front of it handles TLS. With no proxy, as on a local network, set it to `none`. Passwords and cookies then travel unencrypted.
- DATA is the folder that it saves in, which has to be on a disk that lasts. After the first start, set DATA_THERE=1, so that it won't start empty if that disk is missing. Back it up with `out/backup --from FOLDER --to NEW_FOLDER`, and never with cp.
- ADMIN_EMAIL and ADMIN_PASSWORD add an admin. Use an address that's yours, since its mail can reset the password. If no admin can sign in, a new address adds another. Admins can demote or disable each other. The server also starts with no settings, but then has no admin and sends no mail.
- SMTP is the mail relay's HOST:PORT, and SMTP_LOGIN is user:password@HOST if it needs a login. MAIL_FROM is the sender's address, and SITE_URL is where a mail's links lead. If SMTP is `log`, the mail is printed instead.
