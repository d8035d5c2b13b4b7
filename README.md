# No Variety in One Field

A planting plan for potato-keeping families in the Andes, in Spanish and English. Each family plans its own fields and offers its spare seed, and a coordinator groups the fields into zones. The app shows which varieties one failed zone would take, suggests a field in another zone for each, and follows the seed from one family to the other. NOTES.md has its rules.

## Starting it

    ADMIN_EMAIL=you@example.com ADMIN_PASSWORD=… stet run --watch

Open http://127.0.0.1:8081 and sign in. Under People, in the account menu, invite the families or let in those who have joined, and name a coordinator. With no mail settings, each mail is printed. The server also starts with no settings at all, but then has no admin to let anyone in. Admins can demote or disable each other.

`stet prove` checks the proofs, and `stet test --scripts` runs the tests. They need Node 22.15 or later, Chromium and Python 3.

## What's proved

For every mutation, and checked again on every change:
- Only a family changes its own fields and offers, asks for seed for its own field, or takes its own step of a handover. The table of whose step is whose is only tested.
- Only a coordinator changes zones, places a field, corrects a variety or closes a season. A closed season's totals never change.
- A field never holds more than it has room for, counting the seed on its way. A family is never asked for more seed than it has spare.

For the functions that decide, whatever they're given:
- A variety is protected exactly when it's in two different zones, and no one zone's failure takes a protected variety.
- A zone would take a variety exactly when it's the only zone that has it.
- Each suggestion takes seed of the right variety to a zone that lacks it, and together they use no seed or room twice.

## What's only tested

- That a visitor can't tell who keeps a variety. Fields, offers and handovers are private rows, and the compiler checks that, outside the rules, they're only opened through src/access.stet. A test then changes who keeps a variety, and compares everything that a visitor is sent.
- Gathering the fields and seed that those functions are given, which leaves out old seasons and families that have left, and turning their answers into lists and totals.
- That a variety gets a suggestion while seed and room are left, that two suggestions for one variety go to different zones, and which field is preferred. The planner is greedy, so when other zones are down to their last few places, it can miss an arrangement that would have served one more variety.
- That a handover moves the amount that was asked for, and only once, through races, lost replies and crashes.
- Everything on the page. No native speaker has read the Spanish yet.

That a row never names a missing zone or variety, or a placement a missing field, isn't proved, but is checked on every change.

## Finding your way

| | |
|-|-|
| src/state.stet, rows.stet | What's saved |
| src/may_change.stet, agreement.stet | The rules for every change |
| src/access.stet | Who may see what |
| src/protection.stet, planner.stet | The two-zone rule and the suggestions, as pure functions |
| The rest of src/ | What the page calls, with its tests beside it |
| site/src/ | The screens. Each file's words are in a table at its end |
| site/catalogs/es.json | The Spanish. `stet build` lists what's missing from it |

The page uses Stet's look, data tables, dialogs, menus, toasts, combobox and icons. It leaves out extra/sortable, since the fields in a zone have no order, and ticking rows moves hundreds more easily than dragging does. It leaves out tabs and tooltips, so that nothing that's waiting for a family is hidden, on a phone least of all.

## Putting it online
Stet's pages are experimental, and `stet doc KNOWN.pages` lists their known bugs.

For a hosting service, run `stet release --verify --target x86_64-linux-gnu` and then `stet deploy docker`, which adds a Dockerfile and out/backup. Ship everything in out/, and give it these settings. `stet doc DEPLOY BACKUPS` has the rest.
- HOST=0.0.0.0 serves other machines, and PORT is 8080 by default. HOSTS lists the names that people call it by, separated by commas, such as notes.example.com or a router's nas.lan or nas.fritz.box. The server refuses any other, apart from an address or a local name such as localhost.
- STET_BEHIND_PROXY=https says that a proxy in front of it handles TLS. With no proxy, as on a local network, set it to `none`. Passwords and cookies then travel unencrypted.
- DATA is the folder that it saves in, which has to be on a disk that lasts. After the first start, set DATA_THERE=1, so that it won't start empty if that disk is missing. Back it up with `out/backup --from FOLDER --to NEW_FOLDER`, and never with cp.
- ADMIN_EMAIL and ADMIN_PASSWORD add an admin. Use an address that's yours, since its mail can reset the password. If no admin can sign in, a new address adds another.
- SMTP is the mail relay's HOST:PORT, and SMTP_LOGIN is user:password@HOST if it needs a login. MAIL_FROM is the sender's address, and SITE_URL is where a mail's links lead.
