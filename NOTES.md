# Notes

## Open questions
There are none.

## Rules that must always hold
There are three roles: member, secretary and admin. An admin can do all that a secretary can, and
gives out the roles. A candidate is a member whom a secretary has added to an election. An election
is a draft, then collects replies, and then is published. It may have offices. A candidate is *asked*
the statements for everyone and those for their office, and any other reply of theirs is *set aside*.

| Who | May see | May do |
|-|-|-|
| A visitor | Nothing | Join, or sign in |
| A member | Each election that isn't a draft, with its offices, candidates and statements. Published replies. Their own answers and matches | Answer a published election, mark what counts double, and change or erase their answers |
| A candidate | The same, and their own replies | The same. Write, change and withdraw their own replies to what they're asked, until publication |
| A secretary | The same as a member, and drafts, accounts, and how many replies each candidate has written | The same as a member. Write statements, set up offices, choose and move candidates, and open, publish or delete an election that they aren't standing in. Invite and disable members |

1. Until the replies are published, nobody but its author can read one: no rival, secretary or admin. A secretary sees only how many each candidate has written, of those that they're asked.
2. Once they're published, no reply is added, changed or removed, and nor is a candidate.
3. Only a candidate writes their own replies, only to what they're asked, and only while the election is collecting them.
4. Every reply has a position on the five-point scale and an explanation.
5. A statement never changes once the candidates can answer it. Nor does whom it's for, nor the offices, their order or their seats.
6. An election only moves forward. It's never unpublished, and a published one is never deleted.
7. Only a secretary runs an election, and never one that they're standing in.
8. Nobody but the member can read or change a member's answers, or see their matches.
9. Members answer only after the replies are published.
10. Each office's candidates are listed closest first, whatever their counts in the tie-break, and a statement that matters double counts twice.
11. A skipped statement counts as the greatest distance, and dodging never improves a match or a place, even in a tie. What a candidate wasn't asked is never a skip.
12. Each match shows the member's biggest disagreement with that candidate, if they have any. If the candidate answered any statement differently, it shows the biggest such disagreement, whatever they skipped.
13. Until publication, no candidate disables, re-invites or otherwise changes a rival's account.
14. No step, nor two at once, makes anyone both a candidate in an unpublished election, even a draft, and a secretary or an admin.
15. Once an election with offices is open, each candidate stands for exactly one of them, and each office is asked something. No candidate or statement ever names an office that the election doesn't have.
16. A candidate's match depends only on the statements that they're asked, and their place only on their own office's candidates.
17. After publication, nobody's office changes, and nor does what they were asked.
18. Nobody but its author ever reads a reply that's set aside. It isn't counted or changed, and it's back if they're asked again.
19. Typing an account's whole address never makes anyone else a candidate.
20. An election isn't opened over this device's unsaved statement or office without a warning.

Rules 1, 7, 13 and 14 cover the whole election, across offices.

## Other rules that a user would notice
- Anyone who confirms an email address may join as a member, and so read what's published. share/joining.stet can make it invitation only.
- A statement that a candidate skips is 4 steps away, wherever the member stands. So for a neutral member, it's farther than any answer could be.
- A statement that a member skips counts for no candidate, even if it's marked double. With no answers, there are no matches, and an office has no ranking until they've answered something that it's asked.
- The keyboard shortcuts work on “Your answers” wherever the focus is, unless a question or a menu is open, and on no other screen.
- Closeness is 100% less the distance's share of the greatest possible one, rounded down.
- The order goes by distance, and not by the rounded percentage. At the same distance, the candidate with the lower count against the member comes first. Those with the same count too share a place, and are listed by name. A place is one more than the number of candidates ahead.
- A candidate is *against* a member on a statement if one agrees and the other disagrees, strongly or not, or if the candidate skipped one on which the member strongly agrees or strongly disagrees. A neutral answer, from either, is never against. A double statement counts twice. That skip counts because it's only as far away as the opposite reply, so hiding that reply would win a tie. No other skip does.
- Where the candidates at one distance in a list don't all have the same count, each of their cards gives its count in words. No other card does.
- The biggest disagreement counts the double marks. Of equals, one that was answered comes before a skip, and then the earlier statement.
- Where the biggest disagreement is a skip, the card shows it, and then the biggest that was answered, if any, each under its own label.
- An office has 1 to 20 seats, and a name of up to 60 characters that isn't blank. Names in an election differ, ignoring case and outer spaces, but not accents.
- A statement is for everyone unless offices are chosen for it. Choosing them all doesn't make it one for an office that's added later.
- An office can't be removed while a candidate or a statement names it.
- Where there are offices, one is chosen as a candidate is added. Those added before the first office have none until the secretary chooses. Adding someone again for another office is refused.
- The question before opening begins with a warning if this device holds an unsaved statement or office for that election, in any tab. It's asked again if one was begun while it was up. Opening is still allowed, and uses only what's saved. Unsent details bring no warning.
- Opening is refused while a candidate has no office or an office is asked nothing, and the message names the first such.
- A statement has the same number on every screen, so a candidate's may have gaps.
- Until publication, the secretary can move a candidate to another office. The candidate can still read the replies that this sets aside, under their questionnaire.
- By comparing the desk's counts around a move, a secretary may work out which statements have a reply, though never what a reply says.
- Matches come as one list for each office, in the secretary's order, and the overview and the desk group candidates likewise. Each has links to its offices.
- In an office's list, cards whose place is at most its seats are highlighted, in words too, and it says so if a tie highlights more than that. With no offices, first place is only colored.
- All offices are published together. One with no candidate is named in the question before publishing, which is still allowed.
- Copying an election's statements copies its offices too, and whom each statement is for, but no candidates.
- The desk's search for a candidate ignores case and outer spaces. An account's whole address offers nobody else, even if its owner can't be added. Otherwise those whose whole name it is come before other matches. It shows eight people, and says so if more match.
- A secretary or an admin has to be made a member before they can be added as a candidate. The desk's search lists them last, and says so.
- Giving a candidate either role is refused, even by a second invitation, and the message names the oldest unpublished election that they stand in. They may have a role again once each such election is published or deleted, or they're removed from it.
- Older saved data may have a candidate who holds a role. Rules 7 and 13 bind them, they can't see a draft that they stand in, and the desk marks them until another admin makes them a member or the election is published.
- Candidates and secretaries answer as members too, and those answers are separate from any replies.
- An election can't be opened without a statement, or published without a candidate. It can be published with replies missing, after a warning.
- Until publication, the desk marks each candidate who is disabled, or else hasn't accepted their invitation, expired or not. The question before publishing names them, with the reason, and publishing is still allowed. Members never see these marks.
- The due date and the day of the vote are only announced, and the vote can't be the earlier one. A late reply is accepted until publication.
- The title, the introduction and the dates can be changed at any stage.
- To mend a statement after opening, start a new election that copies the statements, and have the candidates answer again. Replies go with a deleted election, with no copy and no mail, so delete the old one only once the candidates have answered its copy.
- Opening, publishing, deleting and removing a candidate are stopped if what the desk showed has changed meanwhile, including who can't sign in. A move stops the first three even if it has been undone.
- Removing a candidate, or deleting an election, deletes what they wrote for it.
- Each candidate is emailed when the election opens, and when they're added to an open one or moved in it. The mail gives the office that they have as it's sent. Members aren't emailed.
- A candidate may introduce themselves. That's sealed, published and fixed along with their replies.
- A candidate is listed under the name that their account had when they were added, and their invitation can't be withdrawn.
- A candidate who drops out after publication stays in the matches. The secretary can say so in the election's introduction.
- A name can't be corrected once its owner has a password. To mend an invited candidate's, invite them again, and then remove and add them.
- Members see only a candidate's name and introduction, so namesakes tell themselves apart by their introductions.
- A candidate's unsent typing stays on their device until they save or discard it, or their session ends. It needn't outlast a session that expires, or a password reset. They can still read it at the same address if they're moved or removed, or the election is deleted.
- An election's unsent details, an office, a statement and an invitation are kept in the same way, unless the secretary presses Cancel. So is a new election's choice of which one to copy. If that one can't be copied any more, the form says so, and makes no draft until the choice is changed.
- Signing out erases all of that typing, so it asks first if the device holds any, from any screen or tab. So does “Sign in with it”, after choosing a password.
- A statement has up to 300 characters and its topic 30. An explanation has up to 1,000, and a candidate's introduction 600.
- The page follows the browser's language until someone picks one. Every refusal is in the page's language, whatever the browser's is. What people write isn't translated, and mail is in both languages.
