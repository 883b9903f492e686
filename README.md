# The Follow-Up

A forum with a hand-edited digest that remembers which threads it mentioned. Members discuss things, and whoever started a thread records how it turned out. An editor writes a short issue for visitors. Earlier stories whose outcome has changed take its first places, and it can't be published without them.

    ADMIN_EMAIL=you@example.com ADMIN_PASSWORD=… stet run --watch

That serves it at http://127.0.0.1:8081, and needs Node 22.15 or later. Sign in as the admin to use the editor's desk, or to make someone an editor under People. Admins can demote or disable each other. Anyone can join, with a code that's mailed to them, unless share/joining.stet says otherwise. `stet run` prints the mail.

NOTES.md has the rules, and the choices that the brief left open. In the code, start at src/state.stet, which has the data and lists its rules. src/lineup.stet and src/publishing.stet make an issue, src/access.stet says who may do what, and site/ is the page.

## What's proved
`stet prove` shows that no mutation can break these, and they're also checked as each change is saved. The proofs take Stet's store and sign-in on trust.

- No issue leaves out a featured thread whose outcome has changed, and those threads come first.
- A saved story holds all of its thread's changes that no earlier story did, and no others, so none is skipped or mentioned twice. Nothing else settles what's owed.
- A saved issue never changes, and a featured thread is never deleted.
- Only an editor or an admin changes the draft or publishes.
- Only a thread's starter records its outcome, and no outcome is rewritten.
- Nobody posts in another's name or changes another's words, and only an editor or an admin removes them.

It's also proved that an issue is only assembled from lines that are marked as written after their thread's latest outcome. Marking them is only tested.

## What's only tested
Run `stet test --scripts` for these.

- That an issue which is ready does get published, with the words that its editor previewed. Generated sequences of steps are compared with a plain model, and publishing is tried in races, through crashes, and with 624 follow-ups.
- That visitors can't learn what's in the forum, and members can't learn what's in the draft. The compiler also checks that only two functions can open a saved post or draft.
- The order of the suggestions, what a follow-up says of the earlier issue, and the limits on picks and on changes of outcome.
- All that the queries return and the page shows.

## Parts
The page uses Stet's look, dialog, menus, tabs, toasts, combobox, sortable, data_table and pagination. The lists of threads and issues aren't data tables, since each is read as headlines in one fixed order. The desk doesn't use panes, since it scrolls as one page and stacks on a phone. Outcomes aren't shown in diff_view, since each is a new statement and not an edit of the last.

## Putting it online
Stet's pages are experimental, and `stet doc KNOWN.pages` lists their known bugs.

After changing a saved type, run `stet accept`. For a hosting service, run `stet release --verify --target x86_64-linux-gnu` and then `stet deploy docker`, which adds a Dockerfile and out/backup. Ship everything in out/, and give it these settings. `stet doc DEPLOY BACKUPS` has the rest.
- HOST=0.0.0.0 serves other machines, and PORT is 8080 by default. HOSTS lists the names that people call it by, separated by commas, such as notes.example.com or a router's nas.lan or nas.fritz.box. The server refuses any other, apart from an address or a local name such as localhost.
- STET_BEHIND_PROXY=https says that a proxy in front of it handles TLS. With no proxy, as on a local network, set it to `none`. Passwords and cookies then travel unencrypted.
- DATA is the folder that it saves in, which has to be on a disk that lasts. After the first start, set DATA_THERE=1, so that it won't start empty if that disk is missing. Back it up with `out/backup --from FOLDER --to NEW_FOLDER`, and never with cp.
- ADMIN_EMAIL and ADMIN_PASSWORD add an admin. Use an address that's yours, since its mail can reset the password. If no admin can sign in, a new address adds another.
- SMTP is the mail relay's HOST:PORT, and SMTP_LOGIN is user:password@HOST if it needs a login. MAIL_FROM is the sender's address, and SITE_URL is where a mail's links lead.
