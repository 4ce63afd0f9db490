# Questions for the Candidates

A web app for an association's board elections, in Portuguese and English. The election secretary writes statements, and the candidates answer and explain them under seal. Once the replies are published, each member answers in private, and sees who comes closest and where they disagree most with each candidate. An election can fill several offices, and then each has its own candidates, its own list of matches, and any statements that are just for it. NOTES.md says who may do what.

    ADMIN_EMAIL=you@example.com ADMIN_PASSWORD=… stet run --watch    # http://127.0.0.1:8081
    stet test      # needs Node 22.15 or later, and Chromium
    stet prove

Sign in as that admin, and either run an election yourself or invite a secretary under People. Anyone who confirms an email address can join as a member, unless share/joining.stet makes it invitation only. `stet run` prints the mail, with its codes and links, and so does a built server if SMTP is `log`. The server also starts with no settings, but then has no admin and sends no mail. Admins can demote or disable each other.

Opening an election fixes its statements and offices for good, so it warns of any that are typed but unsaved in this browser. Typing on another device, or in another browser, isn't noticed.

Nobody can be a secretary or an admin while standing in an unpublished election. But the app can't know who has two accounts, or what a former secretary remembers of a draft, so the association has to see to those. If older data has a candidate who holds a role, the desk marks them. Have another admin make them a member, since until then one who is an admin can still give roles to others.

## What's proved
These are about what the server saves and sends. Apart from the percentage and the search for a candidate, what the page does is only tested. A candidate is *asked* the statements for everyone and those for their office. A reply to any other, left from before a move, is *set aside*.

- **No change to the data can break these,** even by code that's added later (src/state.stet).
  - Only a secretary or an admin who isn't standing in an election changes it.
  - A secretary or an admin is never added as a candidate.
  - An election only moves forward, and a published one is never deleted.
  - Its offices, its statements and whom each is for are fixed once it's open. Its candidates, their offices and their replies are fixed once it's published.
  - Only a candidate writes their replies, and only while they're being collected. Until publication, a secretary can still erase them, by removing the candidate or deleting the election.
  - Nobody changes another person's answers, and only a published election can be answered.
- **A reply or an answer is saved as it was sent** (src/replies.stet and src/answers.stet). A valid one is accepted, and its author reads back what's saved. Writing, withdrawing or marking one changes no other. A candidate's questionnaire has just what they're asked, and they can't write or withdraw a reply to anything else. That they can still read one that's set aside is only tested.
- **These steps of the secretary's change only what they're about** (src/desk.stet and src/candidates.stet). That they're accepted is only tested, and so is what happens on starting an election or editing its statements and offices.
  - Opening and publishing change just the stage, and editing the details changes just those.
  - Adding a candidate never lists them twice.
  - Moving one changes no reply and nobody else's office, and publishing is refused from a desk that was shown before the move.
  - Removing one, or deleting an election, deletes those candidates' replies and nobody else's.
- **A candidate in an unpublished election is never made a secretary or an admin** (src/access.stet). That's proved of the one function that gives roles. That they can have one again afterwards is only tested.
- **If older data has a candidate who holds a role, they get no permission to change a rival's account** until publication (src/access.stet). Every change that a secretary or an admin makes to an account has to ask for that permission. That it asks about the right account is only tested.
- **The ranking that a member is sent** (src/matches.stet, against the definitions in src/match_rules.stet).
  - Once an election is published, there's a list for each office, in the secretary's order, or just one if it has none. Every candidate belongs to one of them.
  - A list is empty until the member has answered something that its office is asked. Then it has each of that office's candidates once, closest first, then whoever is against the member less, and then by name.
  - Each distance comes from that member's saved answers and that candidate's own replies, to just the statements that they're asked. A skip is 4 points, a double statement counts twice, and the greatest distance is that of skipping everything.
  - Each count against the member comes from the same answers and replies. It counts the statements on which they're on opposite sides, and those that the candidate skipped where the member strongly agrees or strongly disagrees. A double statement counts twice.
  - A place is one more than the number of that office's candidates who are closer, or as close with a lower count. Whatever their counts, a closer candidate is listed above a farther one, and has a better place.
  - A match has the member's biggest disagreement with that candidate, if there is any. Where that's a skip, it also has the biggest among the statements that the candidate did answer, if any of those differs.
  - Leaving out replies never improves a candidate's place, distance or percentage, and never worsens a rival's place, even in a tie (src/dodging.stet).
  - Other offices' candidates and statements, and any answer or reply to those, make no difference to an office's list (src/apart.stet).
- **Each published reply is under its own author,** in the comparison with one candidate and in "All replies" (src/matches.stet). Both leave out a candidate just where they weren't asked.
- **The percentage's formula, and which of two equal disagreements is shown** (share/closeness.stet). These are proved of the functions that work them out. That the page passes on the right score is only tested.
- **Whom "Add a candidate" finds** (site/src/candidate_search.stet), among the accounts that the page has been sent. An account's whole address finds nobody else. Anything else finds those whose name or address has it, with whole names first, but secretaries and admins last. It leaves out just those who are disabled or already standing. That the page shows the first eight, says if there are more, and adds the one that's picked is only tested.
- **Secrets don't change what others can read,** not even the words of a refusal (src/secrecy.stet). That nothing leaks through the secretary's steps, the list of people or the routes about accounts is only tested.
  - Nothing that a member can read depends on another member's answers, or on someone else's replies or introduction before publication.
  - Nor does it depend on a reply that someone else has set aside, even after publication.
  - The secretary's desk tells nothing of members' answers. Of what a candidate has written, it tells only how many of the statements that they're asked have a reply. A secretary who is standing is refused it. Comparing the counts around a move can tell which statements have a reply, which NOTES.md allows.
  - Writing a reply or an answer ends the same way whatever anyone else has replied or answered.
  - A draft is never in a member's list of elections, and asking to read it is like asking for one that doesn't exist. That goes for a secretary who is standing in it too, though the desk's refusal tells them that it exists. It isn't proved that trying to reply to a draft, or to answer one, gives nothing away.

The proofs take Stet's store, sign-in and order of names on trust, and that the server knows who is calling. They go by account, so they don't stop a candidate from running the election with a second one. They say nothing about timing, or about a call that panics. The store's rules are about changes, so they don't vouch for rows that were restored or that another release saved. The proofs of secrecy cover a list of routes, and src/secrecy.tests fails if a new route is neither on it nor marked as left out.

## What's checked as it runs
- That a reply has a position and an explanation, that each text is within its length, that an office has 1 to 20 seats, and that an open election has a statement. That nothing names an office that the election doesn't have, and that once it's open, each office is asked something and each candidate has one, if there are any. These are in the types.
- That only a secretary sets someone else's name, and that no change gives a role to someone who ends it as a candidate in an unpublished election (each a `guard_rule` in src/state.stet).

## What's only tested
- That the secretary's mutations, the list of people and the routes about accounts leak no reply, introduction or answer, and that email addresses are only for secretaries. src/access.tests plays each scene twice, with different secrets, and compares what outsiders are sent. It leaves out Stet's own routes, such as the one that tells an open page that something has changed.
- That the secretary's calls work when they should, that offices and statements are saved as they're written, ordered and copied, that offices' names differ, and that refusals are in plain words.
- That an election's overview lists its candidates, each with their own office and introduction, and counts a candidate's progress by what they're asked.
- That the desk lists every candidate, and that a questionnaire and a comparison name the right office.
- Which cards are highlighted, which give their count, and when a list says that there's a tie.
- That the desk marks just the candidates who can't sign in, that signing out asks before it erases typing, and that opening warns of an unsaved statement or office.
- That every field of an unsent form is kept, that the shortcuts work wherever the focus is, and that refusals are in Portuguese on the Portuguese page.
- That older data with a candidate who holds a role still opens. test/old_data is a small store that an earlier release saved (src/old_data.tests). test/before_offices is another, from before there were offices (src/before_offices.tests).
- That the whole server, from sign-in to a restart, agrees with a plain model on generated elections, with offices and without (src/model.tests).
- Everything on the page, the mail, and what happens after a race, a lost reply or a power cut.

Nothing is encrypted. Whoever can read the server's files or backups can read sealed replies and members' answers, even erased ones until the log is compacted, and its log shows who has been answering, and how often they've changed a double mark. So it shouldn't be hosted by a candidate.

## Where things are
- share/ has the scale, the offices and the arithmetic, which the server and the page both use.
- src/ is the server. Start at state.stet for the data and its rules, and access.stet for who may see what. rows.stet and match_rules.stet are only for claims. The .tests files are the tests, and board.tests has the election that they share.
- site/ is the page, which starts in site/src/app.stet. Its Portuguese is in site/catalogs/pt.json, and `stet build` lists the app's own sentences that are missing there. It misses some of Stet's refusals, which src/refusals.tests looks for. No native speaker has reviewed it.

The page uses Stet's look, data table, sortable list, combobox, dialogs, menus, toasts and shortcuts. It leaves out the tabs widget, since each of an election's sections has an address and so is a link, and the offices' lists are all on one page, with links that stay in view on a phone. It leaves out MultiSelect too, since removing a candidate deletes their replies and has to be confirmed, and each has a progress bar that wouldn't fit in a chip. A statement's offices are checkboxes, since there are only a few, and they're best seen all at once.

## Putting it online
For a hosting service, run `stet release --verify --target x86_64-linux-gnu` and then `stet deploy docker`, which adds a Dockerfile and out/backup. Ship everything in out/, and give it these settings. `stet doc DEPLOY BACKUPS` has the rest. A release from before offices won't start on data that has any, so back up before you upgrade.
- HOST=0.0.0.0 serves other machines, and PORT is 8080 by default. HOSTS lists the names that people call it by, separated by commas, such as notes.example.com or a router's nas.lan or nas.fritz.box. The server refuses any other, apart from an address or a local name such as localhost.
- STET_BEHIND_PROXY=https says that a proxy in front of it handles TLS. With no proxy, as on a local network, set it to `none`. Passwords and cookies then travel unencrypted.
- DATA is the folder that it saves in, which has to be on a disk that lasts. After the first start, set DATA_THERE=1, so that it won't start empty if that disk is missing. Back it up with `out/backup --from FOLDER --to NEW_FOLDER`, and never with cp.
- ADMIN_EMAIL and ADMIN_PASSWORD add an admin. Use an address that's yours, since its mail can reset the password. If no admin can sign in, a new address adds another.
- SMTP is the mail relay's HOST:PORT, and SMTP_LOGIN is user:password@HOST if it needs a login. MAIL_FROM is the sender's address, and SITE_URL is where a mail's links lead.
