# Notes

## Rules that always hold

### Who may see and do what
| Person | May |
|-|-|
| A visitor | Read every published issue, and follow one story from issue to issue. Ask for every issue or one story's follow-ups by mail, even on an invitation-only site |
| A member | Also read the forum, start threads and reply. Edit and remove their own posts. Rename the threads that they started, record their outcomes, and undo one that was a slip |
| An editor | Also see and write the next issue, and publish it. See how many get mail, but not who. Remove any post, and delete a thread that has never been featured. Invite and disable members. Take down a thread's title, any outcome's note, or the name of anyone whom they may disable |
| An admin | Also give out roles |

Nobody may do more than their row says.

### The forum
1. Nobody writes under someone else's account, or changes someone else's words. An editor can only take words down, for good and as they saw them. The words become "Title removed", "Note removed" or "Name removed", and are then neither sent to anyone nor found by a search. That changes no verdict or date, nothing that's owed, and nothing in an issue or the draft.
2. Only a thread's starter records its outcome, at most ten times in 24 hours, counting those that were undone. An outcome is never rewritten. A new one is added after it.
3. An outcome only goes with its thread, or by an undo. Only the starter undoes one, only the latest, only while it's less than an hour old, and never once an issue has reported it. An undo removes just the outcome that they were looking at, with its note, even if it arrives late or twice, and readers never hear of it.
4. A thread that has been featured is never deleted. Nor is one whose title, posts or outcomes have changed since the editor saw it.
5. No member writes more than 100 posts in any 24 hours, counting a thread's first post. Removing a post, deleting its thread or restarting gives none back. Editors and admins have no limit.
6. Every new name and thread title can be seen, and nobody gets another account's name, even a disabled or invited one's. Capitals, invisible characters, how an accent is encoded, spaces at either end, and the kind and number of spaces between words make no difference, and I, İ, i and ı are one letter. Anyone may respell their own name or be "Name removed", accounts that already share a name keep it, and an admin who's added as the server starts is never refused.

### The digest
7. No issue leaves out a featured thread whose outcome has changed, even if it changed during editing. Those follow-ups take the first places.
8. Each change is mentioned exactly once. A story reports all the changes that readers haven't been told, and none that they have, and only a published story settles what is owed.
9. A story is about a thread that exists, and names the last issue that had that thread and the verdict there. It's shown as a follow-up just if it was owed.
10. Issues come out one at a time, are numbered from 1, and have at least one story. A published issue never changes, and a visitor is sent all of its stories and changes, in order.
11. Visitors see only what an editor wrote, with the publishing editor's name and each change's verdict and date. No member can force their own words into the digest, and a reader's mail and the pages that its links open tell no more.
12. No line is published that was saved before its thread's latest outcome or undo, until an editor has saved it again. The desk warns about such a line, and about typing that began before the change, even after a reload.
13. An issue is published only as its editor last previewed it. While their browser has unsaved typing for its title, its introduction or one of its stories, the preview names each and doesn't offer Publish, even after a reload, and the desk still has the typing.
14. An editor can pick any thread that isn't in the issue, while there's a place, however many share its words or its title.

### Mail
15. An address gets something only once Confirm has been pressed on a link that was mailed to it. A link works once, for 24 hours, and merely opening a mail's link changes nothing.
16. An address gets at most three such links in 24 hours, whatever its capitals, and at most 1,000 unexpired requests wait. The form answers alike for every valid address, and refuses a thread that was never featured like one that doesn't exist.
17. A published issue is mailed exactly once to each address that had confirmed that it wants some of it, and to no other. One that takes every issue gets it whole, and any other gets the follow-ups of the stories that it follows. A second copy comes only if the relay's acceptance was lost.
18. No crash loses that mail. It's given up only for an unknown address, after three days, or because its reader stopped it. An issue's sent, waiting, failed and dropped mails always add up to its total.
19. Publishing never waits for mail or fails because of it, even when memory is short or readers come and go. The mail waits for room if it has to.
20. No kind of mail waits for another, and a refused mail holds up no other. Behind up to nine addresses at which the relay hangs, a code to join, an invitation or a link to reset a password goes within a minute.
21. A reader can stop any or all of their mail, with no sign-in, by a link that works for as long as they get anything. No sending then begins of what they've stopped. Stopping everything also cancels their unconfirmed requests.
22. The site tells nobody who subscribes, and a mail has one recipient. An address that gets nothing is forgotten within two days, apart from backups and the store's old files.

## Other rules that a user would notice

### Names
- A new name can't have a control character, a direction mark or a blank, which is a character such as U+FFFC, an empty Braille cell or a Hangul filler, or one that's private or unassigned. The joiners, word breaks and variation selectors that languages need are allowed.
- In a name that's already saved, each blank counts both as a space and as nothing. So an account that was saved as "Admin" with U+FFFC shares the name "Admin", and may respell it.
- Someone who joins is told that their name is taken once they've entered their code, so a visitor can't look up members' names. The code still works for another name.
- A post has an "Editor" badge if its author is now an editor or an admin, even a disabled one.

### Posts and outcomes
- A post that's over the limit keeps its typing, and its author is told how long to wait, to the minute. They can still edit and remove posts, and record outcomes. What an editor wrote in the last 24 hours counts if they become a member.
- A reply or an outcome brings its thread to the top of the forum. An undo or a takedown leaves it where it is.
- Words that were taken down aren't remembered, so their author could write them again, and a note that's written again is a new outcome. An editor's remedy is to disable them.
- An outcome is Resolved, Partly resolved or Fell through, with a note. A later one can also reopen the thread.
- A starter is reminded of their featured threads that are still open. If they leave, those stay open.
- Rewording an outcome is a change, so mending a typo is owed a mention too. Saving the same verdict and words again is refused, however they're spaced.
- Undo asks the starter to confirm, and a refusal says why. It works even if the note was taken down, or the thread has had its ten outcomes. The one before is then the latest, and can be undone within its own hour. There's no redo, but the same verdict and words can be recorded again.

### The desk
- All the editors share one draft. An issue needs a title, and each story needs a headline and a line.
- An editor picks up to six threads, and orders them. Follow-ups come on top of those, in the order that their threads were started.
- If an undo turns a follow-up back into a pick after its place was filled, it stays at the desk, and the issue can't be published until an editor has cut the picks to six.
- A story that leaves the draft, because it's taken out or no longer owed, keeps its line until that issue is published, in case it comes back.
- A pick that's moved ahead of one that has just been deleted, or become a follow-up, takes its place. If that one has just been taken out, it goes last.
- Someone has "joined in since the last issue" if they've written a post in the thread since then, including its first, and whether or not they had posted in it before. Editing a post or recording an outcome doesn't count, and nor does a post that was removed.
- Up to eight threads are suggested, and a tie goes to the one with the latest post.
- "Add any other thread" ignores capitals and accents, and offers eight matches at a time, the most recently active first. Each shows who started it and when, its number of posts, and how its earliest remaining post begins.
- Unsaved typing belongs to one editor in one browser, and counts in all of its tabs. It holds nothing up once its story has left the issue, or the issue is out. If another editor saves a story's first line meanwhile, the desk may only show the typing, to copy or discard.

### Issues
- Changes from before a thread was first featured aren't owed. Its first story shows only its verdict as it stands, though a visitor's browser is sent the earlier verdicts and dates too.
- An outcome that changes twice between issues gets one story, which lists both changes. That holds even if the second puts back what readers were last told.
- A follow-up says what readers were last told, as in "Was open in No. 1", in mail and on the page. The others are "Was resolved", "Was partly resolved" and "Had fallen through".

### Readers' mail
- Mail is plain text. It calls a followed story by its latest published headline.
- A reader's address has to be in ASCII. A +tag or a dot makes it another address.
- A link to confirm is good for 24 hours from the request. It counts toward its address's three until 24 hours after it was sent, even if it's used or canceled.
- Asking for something that the address already gets mails a link like any other, and confirming it changes nothing.
- A subscription outlasts any verdict, and any mail that fails.
- The mail that asks for a confirmation has the link for stopping too, so someone who follows a quiet story can stop before its first follow-up.
- Stopping the last thing that an address gets counts as stopping everything. Once the address is forgotten, its old links for stopping never work again, even if it subscribes anew.
- What's confirmed after an issue came out adds nothing to that issue's waiting mail, even if it had been stopped since.
- Waiting mail that has nothing left for its reader counts as dropped. So does one that's stopped while the relay is taking it, though it may arrive.
- A 5.1.1 or 5.1.2 in answer to the sender's address is tried again, since the relay hasn't heard the recipient yet. So is one that comes with a 4xx code, or later in the reply than its first word.
- A mail's three days run from when it's queued, which is as its issue comes out unless it had to wait for room, and it gets one last try after that. While mail isn't set up, it just waits.
- A story's followers include those who also take every issue. An issue that nobody was to get has no numbers.
- Neither the page for confirming nor the one for stopping shows the address.
