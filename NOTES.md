# Notes

## Rules that must always hold
There are three roles: member, secretary and admin. An admin can do all that a secretary can, and
gives out the roles. A candidate is a member whom a secretary has added to an election. An election
is a draft, then collects replies, and then is published. It may have offices. A candidate is *asked*
the statements for everyone and those for their office, and any other reply of theirs is *set aside*.
A *rival* is any other candidate in the same election, whatever their office.

| Who | May see | May do |
|-|-|-|
| A visitor | Nothing | Join, or sign in |
| A member | Each election that isn't a draft, with its offices, candidates and statements. Published replies. Their own answers and matches | Answer a published election, mark what counts double, and change or erase their answers |
| A candidate | The same, and their own replies | The same. Write, change and withdraw their own replies to what they're asked, until publication |
| A secretary | The same as a member, and drafts, accounts, and how many replies each candidate has written | The same as a member. Write statements, set up offices, choose and move candidates, and open, publish or delete an election that they aren't standing in. Invite and disable members |

### Replies and answers
1. Until the replies are published, nobody but its author can read one: no rival, secretary or admin. A secretary sees only how many each candidate has written, of those that they're asked. Comparing those counts around a move may tell which statements have a reply, but never what one says.
2. Nobody but its author ever reads a reply that's set aside. It isn't counted or changed, and it's back if they're asked again.
3. Only a candidate writes their own replies, only to what they're asked, and only while the election is collecting them. Every reply has a position on the five-point scale and an explanation.
4. Members answer only after publication. Nobody but the member can read or change their answers, or see their matches.

### An election
5. An election only moves forward. It's never unpublished, and a published one is never deleted.
6. Opening fixes the statements, whom each is for, and the offices with their order and seats. So an election is never opened without a warning if this device holds an unsaved statement or office for it, in any tab, even one that was begun while the question was up. Opening then uses only what's saved. No other typing brings that warning.
7. Publication fixes the candidates, their offices and their replies, for all offices at once. None is added, changed or removed afterward.
8. No candidate or statement ever names an office that the election doesn't have, so an office can't be removed while one does. Once an election with offices is open, each candidate stands for exactly one, and each office is asked something. Opening is refused until then, and names the first that isn't ready.

### Candidates and roles
9. Only a secretary runs an election, and never one that they're standing in.
10. No step, nor two at once, makes anyone both a candidate in an unpublished election, even a draft, and a secretary or an admin. Staff have to be made members before they can stand. A candidate is refused either role, even by a second invitation, while they stand in any unpublished election, and the refusal names the oldest.
11. Until publication, no candidate disables, re-invites or otherwise changes a rival's account.
12. Typing an account's whole address never offers or adds anyone else as a candidate, even if its owner can't be added.

### Matches
13. Each office's candidates are listed closest first, by distance and not by the rounded percentage, whatever their counts in the tie-break. A statement that matters double counts twice.
14. A statement that a candidate skipped is the greatest distance, 4 steps, even from a neutral member. Dodging never improves a match or a place, even in a tie.
15. A candidate's match depends only on the statements that they're asked, so no other is ever a skip. Their place depends only on their own office's candidates.
16. Each match shows the member's biggest disagreement with that candidate, if they have any, counting the double marks. Of equals, one that was answered comes before a skip, and then the earlier statement. If it's a skip, the biggest that was answered is shown too, if any, each under its own label.

## Other rules that a user would notice

### Setting up an election
- An election's title, introduction and dates can be changed at any stage. The dates are only announced, so a late reply is accepted until publication. The vote can't come before the replies are due.
- A statement has up to 300 characters and its topic 30. It's for everyone unless offices are chosen for it, and choosing them all doesn't cover one that's added later. It has the same number on every screen, so a candidate's may have gaps.
- An office has 1 to 20 seats, and a name of up to 60 characters that isn't blank. Names in an election differ, ignoring case and outer spaces, but not accents.
- A copy of an election has its statements, its offices and whom each statement is for, but no candidates. That's how to mend a statement after opening. The candidates then have to answer again, so delete the old election only once they have.
- An election can't be opened without a statement, or published without a candidate. The question before publishing names each candidate who has replies missing or can't sign in, and each office that has nobody, but none of those stops it.
- Opening, publishing, deleting and removing a candidate are stopped if what the desk showed has changed meanwhile, including who can't sign in. A move stops the first three even if it has been undone.

### Candidates
- The desk's search ignores case and outer spaces. It lists those whose whole name was typed first, and secretaries and admins last, with a note that they have to be made members. It shows eight people, and says so if more match.
- Where there are offices, one is chosen as a candidate is added, and those who were added earlier have none until the secretary chooses. Adding someone again for another office is refused. The secretary moves them instead, and they can read what that sets aside under their questionnaire.
- Removing a candidate, or deleting an election, deletes what they wrote for it, with no copy and no mail.
- Only candidates are emailed about an election: when it opens, and when they're added to an open one or moved in it. The mail gives the office that they have as it's sent.
- An explanation has up to 1,000 characters. A candidate may also introduce themselves in up to 600, which is sealed, published and fixed along with their replies.
- Members see only a candidate's introduction and the name that their account had when they were added, so namesakes tell themselves apart by their introductions. A name can't be corrected once its owner has a password. Before then, invite them again, and remove and add them.
- Until publication, the desk marks each candidate who is disabled, or else hasn't accepted their invitation, expired or not. Members never see these marks. A candidate's invitation can't be withdrawn.
- Older data may have a candidate who holds a role. Rules 9 and 11 bind them, they can't see a draft that they stand in, and the desk marks them until they're made a member or the election is published.
- A candidate who drops out after publication stays in the matches. The secretary can say so in the election's introduction.

### Answers and matches
- Candidates and secretaries answer as members too, and those answers are separate from any replies.
- A statement that a member skips counts for no candidate, even if it's marked double. A list has no ranking until they've answered something that its candidates were asked. Closeness is 100% less the distance's share of the greatest possible one, rounded down.
- At the same distance, whoever is *against* the member fewer times comes first, and each card at that distance gives its count if those differ. Those with the same count too share a place, and are listed by name. A place is one more than the number of candidates ahead.
- A candidate is against a member where one agrees and the other disagrees, strongly or not, and never where either is neutral. A skip is against a member only if they strongly agree or strongly disagree, since hiding the opposite reply would otherwise win a tie. A double statement counts twice here too.
- The matches, the overview and the desk group the candidates by office, in the secretary's order, with a link to each. In an office's matches, cards whose place is at most its seats are highlighted, in words too, and the list says if a tie highlights more than that. With no offices, first place is only colored.

### The page
- Unsent typing in any form but a password's stays on the device until it's saved, discarded or canceled, or the session ends. It needn't outlast a session that expires, or a password reset. A candidate can still read theirs at the same address if they're moved or removed, or the election is deleted. Signing out erases it all, so that asks first if there's any, from any screen or tab, and so does “Sign in with it”, after choosing a password.
- A new election's choice of which one to copy is kept with its typing. If that one can't be copied any more, the form says so, and makes no draft until the choice is changed.
- The keyboard shortcuts work only on “Your answers”, wherever the focus is, unless a question or a menu is open.
- The page, with every refusal, is in the browser's language until someone picks another. What people write isn't translated, and mail is in both languages.
