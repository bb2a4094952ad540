# Am I in Your Memoir

A portal for a memoir's writer, their client and the client's relatives. The writer enters passages and tags the relatives in each. The client reads everything and releases passages for checking. Each relative reads only those about them, and agrees or asks for a change. The app assembles the book that could be printed today, and shows whose reply would free the most. NOTES.md has the rules, and the open questions.

It's written in Stet, and starts with no settings. Create an account and start a memoir: `stet run` prints the codes and invitations that it would mail. The tests and `--watch` need Node 22.15 or later.

    stet run --watch    # serves it at http://127.0.0.1:8081, and shows each change that you save
    stet test           # checks the code and runs its tests
    stet accept         # records the stored types, before the first release and after they change
    stet release        # writes a release of the server, with the page in it, to out/

## What's proved, and what's tested
These are proved of the server:
- Each passage that's put in a chapter of the book has a yes to just those words from the client and everyone tagged. That no cleared passage is left out, and their order, are only tested.
- A relative's screen is sent only released passages that they're tagged in, and is the same whatever anyone else has replied.
- Rewording a passage changes no reply and no other passage.
- No mutation lets someone reply for another, or to a passage that isn't open to them. Only the writer changes the manuscript, only the client releases, and a changed passage is no longer released. Refusing a reply from a screen that's out of date is only tested.
- Nobody enters another's memoir without an invitation to their address, and only the client can redirect or remove an invited relative.
- A passage counts as one that an awaited person would free just when their yes would clear it. Adding those up is only tested.

The page and the mail are only tested.

The page uses Stet's data table, diff view, dialogs, menus, toasts and MultiSelect. It leaves out tabs, since each screen has an address, and extra/sortable, since chapters and passages can't be reordered yet.

## Where things are
- src/ is the server. Start with src/saved/ for the data, rules.stet for how it may change, access.stet for who may see it, and clearance.stet for what may be printed.
- site/ is the page, which starts in site/src/app.stet.
- Anyone can join, with a code that's mailed to their address. An admin is optional. Admins and staff can disable accounts, and admins can demote or disable each other, but neither role opens any memoir.

## Putting it online
Stet's pages are experimental, and `stet doc KNOWN.pages` lists their known bugs.

For a hosting service, run `stet release --verify --target x86_64-linux-gnu` and then `stet deploy docker`, which adds a Dockerfile and out/backup. Ship everything in out/, and give it these settings. `stet doc DEPLOY BACKUPS` has the rest.
- HOST=0.0.0.0 serves other machines, and PORT is 8080 by default. HOSTS lists the names that people call it by, separated by commas, such as notes.example.com or a router's nas.lan or nas.fritz.box. The server refuses any other, apart from an address or a local name such as localhost.
- STET_BEHIND_PROXY=https says that a proxy in front of it handles TLS. With no proxy, as on a local network, set it to `none`. Passwords and cookies then travel unencrypted.
- DATA is the folder that it saves in, which has to be on a disk that lasts. After the first start, set DATA_THERE=1, so that it won't start empty if that disk is missing. Back it up with `out/backup --from FOLDER --to NEW_FOLDER`, and never with cp.
- ADMIN_EMAIL and ADMIN_PASSWORD add an admin. Use an address that's yours, since its mail can reset the password. If no admin can sign in, a new address adds another.
- SMTP is the mail relay's HOST:PORT, and SMTP_LOGIN is user:password@HOST if it needs a login. MAIL_FROM is the sender's address, and SITE_URL is where a mail's links lead.
