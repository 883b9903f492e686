# Notes

## Rules that always hold

### Who may see and do what
| Person | May |
|-|-|
| A visitor | Read every published issue, and follow one story from issue to issue. Ask for every issue or one story's follow-ups by mail, even on an invitation-only site |
| A member | Also read the forum, start threads and reply. Edit and remove their own posts. Rename the threads that they started, record their outcomes, and undo one that was a slip |
| An editor | Also see and write the next issue, and publish it. See how many get mail, but not who. Remove any post, and delete a thread that has never been featured. Invite and disable members. Take down a thread's title, any outcome's note, or the name of anyone whom they may disable |
| An admin | Also give out roles |

### The forum
1. Nobody posts or starts a thread under someone else's account, or changes someone else's words. An editor can take words down, but never put in their own.
2. Only the person who started a thread records its outcome.
3. An outcome is never rewritten. A new one is added after it, and one only goes if it's undone (rules 32 to 35). An editor can take its note down, but never put in their own.
4. A thread that has been featured is never deleted. Nor is one whose title, posts or outcomes have changed since the editor saw it.

### The digest
5. Only an editor sees or writes the next issue, and only an editor publishes it.
6. No issue is published that leaves out a featured thread whose outcome has changed, even if it changed during editing.
7. Each change is mentioned exactly once. A story reports all the changes that readers haven't been told, and none that they have.
8. Only a published story settles what is owed.
9. A published issue never changes. No story is added to it, edited or taken out.
10. Follow-ups take the first places in an issue.
11. No line is published that was saved before its thread's latest change of outcome, until an editor has saved it again. The desk warns about such a line, and about typing that began before the change, even after a reload.
12. Visitors see only what an editor wrote, with the publishing editor's name and each change's verdict and date. No member can force their own words into the digest.
13. Issues come out one at a time, are numbered from 1, and have at least one story.
14. A story is about a thread that exists, and names the last issue that had that thread and the verdict there. It's shown as a follow-up just if it was owed.
15. A visitor is sent all of an issue's stories and changes, in order.

### Abuse
16. No member writes more than 100 posts in any 24 hours, counting a thread's first post. Removing a post, deleting its thread or restarting gives none back. Editors and admins have no limit.
17. Every new name can be seen, and nobody gets another account's name by joining, invitation or renaming, even a disabled or invited one's. Capitals, invisible characters, how an accent is encoded, spaces at either end, and the kind and number of spaces between words make no difference, and I, İ, i and ı are one letter. Anyone may respell their own name, accounts that already share one keep it, and an admin who's added as the server starts is never refused.
18. Only an editor or an admin takes words down, and only as they saw them. It can't be undone. The words become "Title removed", "Note removed" or "Name removed", and are then neither sent to anyone nor found by a search. Any number of people can be "Name removed".
19. Taking words down never changes a verdict, its date, what's owed, a published issue or what's saved in the draft, and no line needs saving again.

### Unsaved typing
20. While an editor's browser has unsaved changes to the issue's title or introduction, or to the headline or line of one of its stories, the preview names each and doesn't offer Publish, even after a reload. The desk still has the typing, to save or discard. Typing for a story that has left the issue, or for an issue that's out, holds nothing up.

### Mail to readers
21. An address gets something only once Confirm has been pressed on a link that was mailed to it. A link works once, for 24 hours. Capitals don't distinguish addresses.
22. An address gets at most three such links in 24 hours, and at most 1,000 unexpired requests wait. The form answers alike for every valid address, and refuses a thread that was never featured like one that doesn't exist.
23. A published issue is owed exactly once to each address that had confirmed that it wants some of it, and to no other. One that takes every issue gets it whole, and any other gets the follow-ups of the stories that it follows. Following outlasts any verdict.
24. Publishing never waits for mail or fails because of it. An issue that would come out with no readers comes out with them, and its mail waits for room if it has to. A change in who would get an issue never holds it up.
25. No crash loses mail that's owed. It's given up only for an unknown address, after three days, or because its reader stopped it, and an address whose mail failed stays subscribed. A reader gets a second copy only if the relay's acceptance was lost.
26. No kind of mail waits for another, and a refused mail holds up no other. Behind up to nine addresses at which the relay hangs, a code to join, an invitation or a link to reset a password goes within a minute.
27. No sending begins of what a reader has stopped. Waiting mail loses it, and is dropped if nothing's left. Stopping everything also cancels the address's unconfirmed requests.
28. Opening a link from a mail changes nothing. The link for stopping needs no sign-in, and works for as long as the address gets anything.
29. An address that gets nothing is forgotten within two days, apart from backups and the store's old files.
30. Mail to a reader, and the pages that its links open, tell nothing of the forum or the draft that a visitor can't read. A mail has one recipient.
31. The site tells nobody who else subscribes. Only editors and admins see the numbers, and an issue's sent, waiting, failed and dropped mails always add up to the number that were owed.

### Undoing an outcome
32. Only a thread's starter undoes an outcome, only the latest, and only while it's less than an hour old. A refusal changes nothing, and says why.
33. An undo removes just the outcome that its starter was looking at, with its note, even if it arrives late or twice. The thread goes back to its earlier verdict, or to open, and readers never hear of it.
34. An outcome that an issue has reported is never undone, even if that issue was its thread's first. Its starter is told to record a change instead.
35. An undone outcome still counts toward its thread's ten changes in 24 hours. Undoing doesn't count as one, and that limit never refuses it.

### Picking a thread
36. An editor can pick any thread that isn't in the issue, while there's a place, however many share its words or its title.

## Other rules that a user would notice
- Visitors read only the digest, and not the forum. Anyone may join, though.
- A new name or thread title needs a character that can be seen.
- A post has an "Editor" badge if its author is now an editor or an admin, even a disabled one.
- "Name removed" is nobody's name, so anyone may also choose it.
- A new name can't have a control character, a direction mark or a blank, which is a character such as U+FFFC, an empty Braille cell or a Hangul filler, or one that's private or unassigned. The joiners, word breaks and variation selectors that languages need are allowed.
- Saved names and titles stay as they are. Each blank in a saved name counts both as a space and as nothing, so an account that was saved as "Admin" with U+FFFC shares the name "Admin", and may respell it.
- Someone who joins is told that their name is taken once they've entered their code, so a visitor can't look up members' names. The code still works for another name.
- A post that's over the limit saves nothing and keeps its typing, and its author is told how long to wait, to the minute. They can still edit and remove posts, and record outcomes.
- What an editor wrote in the last 24 hours counts toward the limit if they become a member.
- Someone whose title or name was taken down may choose a new one. The old words aren't remembered, so they could write them again, and a note that's written again is a new outcome. An editor's remedy is to disable them.
- Taking words down doesn't bring a thread to the top of the forum.
- All the editors share one draft.
- An issue needs a title, and each story needs a headline and a line.
- An editor picks up to six threads. Follow-ups come on top of those, so the limit can never crowd one out.
- If an undo turns a follow-up back into a pick after its place was filled, it stays at the desk, and the issue can't be published until an editor has cut the picks to six.
- Changes from before a thread was first featured aren't owed. Its first story gives its outcome as it stands. The page and the preview show only that verdict, though a visitor's browser is sent the earlier verdicts and dates too.
- An outcome that changes twice between issues gets one story, which lists both changes. That holds even if the second puts back what readers were last told.
- Rewording an outcome is a change, so mending a typo is owed a mention too. Saving the same verdict and words again is refused, however they're spaced.
- A thread's outcome can change at most ten times in 24 hours. The limit is for each thread, so a starter with six featured threads can hold up an issue 60 times a day, and as often again by undoing. Outcomes have no further limit, since an editor can disable the account.
- Undo asks the starter to confirm. The outcome before is then the latest, and can be undone within its own hour. There's no redo, but the same verdict and words can be recorded again.
- An outcome can be undone even if its note was taken down.
- For rule 11, an undo is a change of outcome. So a line has to be saved again after one, even if it was saved before the slip, and the desk says why. A follow-up that's no longer owed leaves the desk, and its line is kept in case the thread comes back in that issue.
- If a starter leaves without recording an outcome, the thread stays open.
- An issue can't be published if it's over 2 MB, which takes over 1,000 stories of the greatest length. Its editor then has to shorten them.
- Follow-ups are in the order that their threads were started. The editor orders the picks.
- A pick that's moved ahead of one that has just been deleted, or become a follow-up, takes its place. If that one has just been taken out, it goes last.
- Someone has "joined in since the last issue" if they've written a post in the thread since then, including its first, and whether or not they had posted in it before. Editing a post or recording an outcome doesn't count, and nor does a post that was removed.
- Up to eight threads are suggested, and a tie goes to the one with the latest post. An editor can also pick one that has been featured and hasn't changed.
- "Add any other thread" offers eight matches at a time, the most recently active first, with "Older matches" if there are more. Each shows who started it and when, its number of posts, and how its earliest post begins.
- Unsaved typing belongs to one editor in one browser, and counts in all of its tabs. If another editor saves a story's first line meanwhile, the desk may only show the typing, to copy or discard.
- An issue is published only as its editor last previewed it, and is signed by whoever publishes it.
- An outcome is Resolved, Partly resolved or Fell through, with a note. A later one can also reopen the thread.
- A reply or an outcome brings its thread to the top of the forum. Undoing the outcome leaves the thread where it is.
- A starter is reminded of their featured threads that are still open.
- A follow-up says what readers were last told, as in "Was open in No. 1", in mail and on the page. The others are "Was resolved", "Was partly resolved" and "Had fallen through".
- Requests for mail have no limit for each visitor. Someone who enters 1,000 addresses closes the form for a day, and those addresses each get a mail. Readers who have confirmed aren't affected.
- Mail is plain text. It calls a followed story by its latest published headline.
- A link to confirm is good for 24 hours from the request, and isn't sent after that. It counts toward its address's three until 24 hours after it was sent, even if it's used or canceled.
- Asking for something that the address already gets mails a link like any other, and confirming it changes nothing.
- The mail that asks for a confirmation has the link for stopping too, so someone who follows a quiet story can stop before its first follow-up.
- Once an address is forgotten, its old links for stopping never work again, even if it subscribes anew.
- A reader's address has to be in ASCII. A +tag or a dot makes it another address.
- Stopping the last thing that an address gets counts as stopping everything.
- What's confirmed after an issue came out adds nothing to that issue's waiting mail, even if it had been stopped since.
- A mail that's stopped while the relay is taking it counts as dropped, though it may arrive.
- Beyond rule 26, each waiting mail at which the relay hangs can hold up others of its kind: account mail for about 8 seconds, a link to confirm for about 2, and an issue for up to 30. README.md has the details.
- If the relay takes over 50 seconds to accept a code, an invitation or a link to reset a password, it's sent again with a new code.
- A 5.1.1 or 5.1.2 in answer to the sender's address is tried again, since the relay hasn't heard the recipient yet. So is one that comes with a 4xx code, or later in the reply than its first word.
- A mail's three days run from when it's queued, which is as its issue comes out unless it had to wait for room, and it gets one last try after that. While mail isn't set up, it just waits.
- A story's followers include those who also take every issue. An issue that was owed to nobody has no numbers.
- Neither the page for confirming nor the one for stopping shows the address.
