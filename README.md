# Am I in Your Memoir

This is a web app for checking a memoir with the people who are in it, before it's printed. A hired writer enters a client's life story as passages, and tags the relatives whom each one mentions. The client reads everything, and decides which passages to release for checking. Each relative reads only the released passages about them, and agrees or asks for a change.

A passage goes into the book once the client and everyone tagged in it have agreed to its present words. The app assembles the book that could be printed today, and shows whose reply would free the most passages. NOTES.md has the rules in full.

## Trying it
The app is written in Stet, and needs no settings. Start it from this folder, and open http://127.0.0.1:8080 once it says that it's listening.

    stet run

It saves its data in data/. It sends no mail, and prints each one in that terminal instead. So that's where each person's code appears, on the line after the subject "Your code to join".

One person can be the writer, the client and the relative, with an account for each. The addresses needn't be real. A browser is signed in as one account at a time, so between parts choose "Sign out" from the menu at the top right, or else use a separate browser profile for each.

1. **Join as the writer.** Press "Create an account", enter `wren@example.com`, `Wren` and a password such as `salt and oranges 1946`, and press "Join". Copy the code from the terminal, and press "Join" again.
2. Press "Start a memoir". Enter the title `Salt and Oranges`, and the client `Cora` at `cora@example.com`, and press "Start".
3. Go to "Family" and press "Add a relative". Enter `Rosa` and `rosa@example.com`, and press "Add".
4. Go to "Overview", enter the chapter's title `The Harbor` and press "Add chapter". Type `Rosa walked the cannery roof.` under "New passage", press "Tag Rosa" and then press "Add passage".
5. **Join as the client,** in the same way, with `cora@example.com`. Her invitation is on the first screen, so press "Accept". Open The Harbor, and press "Agree and release". That invites Rosa.
6. **Join as the relative,** with `rosa@example.com`, and press "Accept". She sees just that passage. Press "I agree".
7. **Sign in as Wren or Cora,** open the memoir and go to "Book". The passage is there, ready to print or download.

The writer can also paste a long text, and move, split and join passages. The client can agree to the rest of a chapter with one press.

## How names are found
The app looks for each relative's first name as a word of the passage. A paste's preview tags whomever it finds. If one of them isn't tagged, the writer and the client get a warning, which stops nothing.

The first name is the first word of their name that's neither an initial nor a title, or else its first word. The Family page shows it. An initial is one letter, unless that's a wide one such as 李. Hyphens and apostrophes divide words, and the titles are aunt, auntie, uncle, cousin, grandma, grandpa, grandmother, grandfather, granny, great, tía, tío, dr, mr, mrs, ms, prof and rev.

A word that ends in n't is never a name, and one that begins with a small letter doesn't match a name that was entered with a capital. Accents and other capitals don't matter. The writer still has to check the tags:
- **It misses** a nickname, a surname alone, "my sister", a name with an ending or a prefix joined to it, one in text with no spaces such as `李明哭了。`, and one that's typed in small letters, as in `my grandma wept`.
- **It looks for the wrong word** after a title that isn't listed, so Commodore Ana Reis is looked for as Commodore, and if a first name is also a title, so Tia Reis is looked for as Reis. For the first, correct the name on the Family page.
- **It mistakes** a name that's also a word at a sentence's start, as in `Will you come?`, and anyone else who has the same first name.

## Limits
- **Whoever reads an address is taken to be that person.** A stranger who accepts at the client's address reads everything until the writer deletes the memoir. The client can move a relative's invitation to an address of their own, which the Family page then shows.
- **An untagged or retyped passage escapes an objection.** The client is shown the objection after an untagging, a split or a join, but not after a retyping. The relative is told of none of these.
- **A paste has to fit in a request of 2 MB with its tags.** The longest text leaves room for about 80 tags on each of 500 pieces.
- **"Agree and release the rest" has to fit in such a request too,** which leaves room for about 25,000 passages in a chapter. It can't know of a request that's being typed on another device.
- **Several accounts can fill the server.** Anyone may join, the limits on storage and mail are for each account, and replies aren't limited.
- **Deleting a memoir doesn't reach copies.** It can stay in the store's files for a day, and it stays in backups and downloads. Unsaved writing stays on its author's device until they sign out.
- **An unsaved paste can lose its place.** If it's reopened by the chapter's link, it comes back "At the end", wherever it was meant to go.
- **A click can land on a passage that has just slid under the pointer,** and agree to that one instead.
- **The one press passes over the warning about an untagged name,** so "Agree and release the rest" can clear a passage without that relative being asked.
- **A second request for a change replaces the first,** and its author isn't told so.
- **A page that's out of date can download the old book,** with a passage that has since been objected to.
- **Nobody is told when the mail relay refuses an invitation,** so that person still counts as invited.

## What's proved, and what's tested
These are the main rules that are proved of the server:
- **The book has every cleared passage, in order, and no other.** A cleared passage has a yes to its present words from the client and everyone tagged. A chapter is called ready just when it has passages and the book prints them all, and the ranking has the right counts of what each reply would free.
- **A relative's screen has just the released passages that they're tagged in,** with their own replies. It's the same whatever is in any other passage or anyone else's reply. The memoir's other 27 routes give a relative or an outsider a fixed refusal. src/privacy.stet lists those by hand, so a new one is only tested until it's added there.
- **Nobody replies for someone else,** or to words other than those that their browser says it showed. Rewording or retagging a passage leaves it uncleared and unreleased, and changes no other passage and no reply.
- **Only the writer changes the manuscript, and only the client releases.** Nobody enters another's memoir without an invitation to their account's address. Nobody who has joined is replaced by another account, though the client can remove an untagged relative and add them afresh. No change erases where someone in the memoir was first invited.
- **The one press for the rest of a chapter** agrees to the passages that were sent and releases those with tags, and changes no other. It leaves alone one that the client has answered as it now stands, or that has a request for a change beside it.
- **Moving loses and doubles no passage.** Splitting and joining lose no words, tag or request for a change, and what they make is unreleased and has no replies.
- **Only the writer can delete a memoir,** which leaves none of its chapters, passages, replies or people, and changes no other memoir.
- **An account's count of invitations, notices and reminders never passes 100 in a day,** and none is queued without being counted.

The proofs go by the tags, and by what the browser sends. Most say what an accepted change does, and don't promise that it's accepted. They trust Stet's store and its sign-in, and that no upgrade has converted the saved data wrongly. They say nothing of how long a call takes, or of one that panics.

Two more rules are checked at run time, on every change. Only staff can change someone else's account, and whatever is added to the passages, chapters, people or carried requests counts toward its author's limit.

Take anything else to be only tested. That includes:
- the whole page, with the search for names, a paste's tags, unsaved writing, the direction of text, the printout, and stopping a press after a change;
- how a paste is divided, and where a moved, split or joined passage lands;
- accounts, who is mailed and when, and the writer's and the client's view of a chapter;
- that one memoir gives away nothing of another, and that changes such as taking back a passage or editing the family give a relative no secret away.

Most tests are scenes, which run the real page against the real server. src/access.tests tries the routes as people who may not use them, src/facts.tests compares the server with a plain model of the rules, and test/largest.py runs the largest inputs through the built server.

## Working on it
The tests and `--watch` need Node 22.15 or later. Some tests need Chromium, and test/largest.py needs Python 3.8.

    stet run --watch    # serves it at http://127.0.0.1:8081, and shows each change that you save
    stet test           # checks the code and runs its tests
    stet prove          # proves its claims
    stet accept         # records the stored types, before the first release and after they change
    stet release        # writes a release of the server, with the page in it, to out/

The code is in three folders:
- src/ is the server. Start with src/saved/ for the data, rules.stet for how it may change, access.stet for who may see it, and clearance.stet for what may be printed. facts.stet, soundness.stet, hiding.stet and privacy.stet are only for the proofs.
- site/ is the page, which starts in site/src/app.stet.
- share/ has the rules that both use, such as how a paste is divided.

The page uses Stet's data table, diff view, dialogs, menus, toasts, drafts and MultiSelect, and extra/sortable for the chapters. It leaves out tabs, since each screen has an address. Passages move by a dialog and not by extra/sortable, which doesn't suit a list of hundreds, and can't reach a chapter that's on another screen.

## Putting it online
Stet's pages are experimental.

Anyone can join, with a code that's mailed to their address. An admin is optional. Admins and staff can disable accounts, and admins can demote or disable each other, but neither role opens any memoir.

For a hosting service, run `stet release --verify --target x86_64-linux-gnu` and then `stet deploy docker`, which adds a Dockerfile and out/backup. Ship everything in out/, and give it these settings. `stet doc DEPLOY BACKUPS` has the rest.
- HOST=0.0.0.0 serves other machines, and PORT is 8080 by default. HOSTS lists the names that people call it by, separated by commas, such as notes.example.com or a router's nas.lan or nas.fritz.box. The server refuses any other, apart from an address or a local name such as localhost.
- STET_BEHIND_PROXY=https says that a proxy in front of it handles TLS. With no proxy, as on a local network, set it to `none`. Passwords and cookies then travel unencrypted.
- STET_MEMORY is the memory that it may use, and the saved rows have to fit in half of it. Each account can store 30 MB (src/storage.stet), besides its replies.
- DATA is the folder that it saves in, which has to be on a disk that lasts. After the first start, set DATA_THERE=1, so that it won't start empty if that disk is missing. Back it up with `out/backup --from FOLDER --to NEW_FOLDER`, and never with cp.
- ADMIN_EMAIL and ADMIN_PASSWORD add an admin. Use an address that's yours, since its mail can reset the password. If no admin can sign in, a new address adds another.
- SMTP is the mail relay's HOST:PORT, and SMTP_LOGIN is user:password@HOST if it needs a login. MAIL_FROM is the sender's address, and SITE_URL is where a mail's links lead.
